// Helpers for the page tests.
import json
import test_tabs { BrowserTab, css, open_blank_tab, role }
import ./rules/project { Entry, Project }
import ./rules/samples { project_of }

// This isn't taken from store.stet, since a new key there would lose the budgets that are saved.
const storage_key = "bringing-them-home"

pub fn saved_text(tab: BrowserTab) -> Text? { tab.stored(:local, storage_key) }

// The page hears this as another tab's save.
pub fn set_saved_text(tab: BrowserTab, text: Text?) { tab.store(:local, storage_key, text) }

pub fn saved_project(tab: BrowserTab) -> Project {
  json.decode<Project>(saved_text(tab) else panic("nothing is saved"))
}

pub fn open_project(saved: Project) -> BrowserTab {
  tab = open_blank_tab()
  set_saved_text(tab, json.encode(saved))
  tab.visit("/")
  tab
}

pub fn open_with(entries: [Entry]) -> BrowserTab { open_project(project_of(entries)) }

// The large figures at the top: the objects, the shipments, the total and Benin City's part.
pub fn headline(tab: BrowserTab) -> List<Text> { tab.texts(css(".figures dt + dd")) }

pub fn total(tab: BrowserTab) -> Text { headline(tab)[2] }

// The text of one column of the table that's showing, counting from 1.
pub fn cells_in(tab: BrowserTab, number: Int) -> List<Text> {
  tab.texts(css("tbody tr > :nth-child({number})"))
}

// Types into the setting that has this label, and enters it.
pub fn set(tab: BrowserTab, label: Str, text: Str) {
  tab.type(role(:field, label), text)
  tab.press("enter")
}

// Types each text into the form's field that has its label.
pub fn fill(tab: BrowserTab, fields: [(Str, Str)]) {
  for (label, text) in fields { tab.type(role(:field, label), text) }
}

// Chooses a file that has these contents, in the file field that accepts its extension.
pub fn choose_file(tab: BrowserTab, extension: Str, contents: [u8]) {
  tab.add_file("chosen{extension}", "text/plain", contents)
  tab.type(css(`input[accept^="` + extension + `"]`), "chosen{extension}")
}

// Imports a CSV file, and returns the problems that are listed. If there are any, it checks that
// nothing has changed, and closes the list.
pub fn import_csv(tab: BrowserTab, contents: [u8]) -> List<Text> {
  before = saved_text(tab)
  choose_file(tab, ".csv", contents)
  problems = tab.texts(css("dialog li"))
  if not problems.is_empty() {
    expect saved_text(tab) == before
    tab.click("Close")
  }

  problems
}

// Books a shipment from its card, on the Shipments screen.
pub fn book(tab: BrowserTab, name: Str, on: Str, quotes: [(Str, Str)] = []) {
  tab.click("Book {name}")
  tab.type(role(:field, "Leaves on"), on)
  fill(tab, quotes)
  tab.click(role(:button, "Book"))
}

// Lays an object flat or stands it up, by "Travels lying flat" in its form, and saves it.
pub fn turn(tab: BrowserTab, title: Str) {
  tab.click("Objects")
  tab.click(title)
  tab.click("Travels lying flat")
  tab.click("Save")
}

// The text of whatever a selector finds on one shipment's card.
pub fn on_card(tab: BrowserTab, name: Str, selector: Str) -> List<Text> {
  tab.texts(css(`.shipment[aria-label="` + name + `"] ` + selector))
}

// The size and weight of the crate that has this object, and then its objects and their marks.
pub fn crate_with(tab: BrowserTab, shipment: Str, title: Str) -> List<Text> {
  at = on_card(tab, shipment, ".packing > li").find_where(it => it.contains(title)) else return []
  on_card(tab, shipment, ".packing > :nth-child({at + 1}) :is(b + span, .title, .badge)")
}

// The rows of the budget's table that has this label, or else of all its tables.
pub fn budget_rows(tab: BrowserTab, label: Str = "") -> List<Text> {
  tables = if label.is_empty() { ".sheet" } else { `table[aria-label="` + label + `"]` }
  tab.texts(css("{tables} tbody td")).chunks(5).map(cells => cells.join(" | "))
}

// Adds a brass plaque of 49 × 38 × 8 cm and 17 kg by the form, with these other fields.
pub fn add_new_plaque(tab: BrowserTab, others: [(Str, Str)]) {
  tab.click("Objects")
  tab.click("Add an object")
  fill(tab, others)
  fill(tab, [("Height (cm)", "49"), ("Width (cm)", "38"), ("Depth (cm)", "8")])
  fill(tab, [("Weight (kg)", "17"), ("Title", "New plaque")])
  tab.click("Save")
  tab.click("Shipments")
}

// The inline style of each element that a selector finds among numbered siblings, as in
// "li:nth-child(#)".
pub fn styles(tab: BrowserTab, selector: Str, count: Size) -> List<Text> {
  List.filled_by(
    count,
    at => tab.attribute(css(selector.replace("#", "{at + 1}")), "style") else "",
  )
}
