// The files that the page hands over.
import browser
import json
import ./rules/spreadsheet/exporting
import ./statement
import ./store

pub fn budget() {
  spreadsheet("budget.csv", statement.to_csv(store.costed, store.planned, store.current))
}

pub fn objects() { spreadsheet("objects.csv", exporting.write(store.current)) }

pub fn whole_project() {
  Files.download(File([json.encode(store.current)], "bringing-them-home.json"))
}

// Excel only reads a file as UTF-8 if it begins with a byte-order mark.
fn spreadsheet(name: Str, text: Str) { Files.download(File(["\u{feff}{text}"], name)) }
