// The files that the page hands over.
import browser
import ./statement
import ./store

pub fn budget() {
  spreadsheet("budget.csv", statement.to_csv(store.costed, store.terms))
}

// Excel only reads a file as UTF-8 if it begins with a byte-order mark.
fn spreadsheet(name: Str, text: Str) { Files.download(File(["\u{feff}{text}"], name)) }
