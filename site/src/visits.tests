// Helpers for the page tests.
import json
import test_tabs { BrowserTab, css, open_blank_tab, role }
import ./rules/project { Entry, Project }
import ./rules/samples { project_of }

pub fn open_project(saved: Project) -> BrowserTab {
  tab = open_blank_tab()
  tab.store(:local, "bringing-them-home", json.encode(saved))
  tab.visit("/")
  tab
}

pub fn open_with(entries: [Entry]) -> BrowserTab { open_project(project_of(entries)) }

// The large figures at the top: the objects, the shipments, the total and Benin City's part.
pub fn headline(tab: BrowserTab) -> List<Text> { tab.texts(css(".figures dt + dd")) }

// The text of one column of the table that's showing, counting from 1.
pub fn cells_in(tab: BrowserTab, number: Int) -> List<Text> {
  tab.texts(css("tbody tr > :nth-child({number})"))
}

// Types into the setting that has this label, and enters it.
pub fn set(tab: BrowserTab, label: Str, text: Str) {
  tab.type(role(:field, label), text)
  tab.press("enter")
}

pub fn saved_project(tab: BrowserTab) -> Project {
  json.decode<Project>(tab.stored(:local, "bringing-them-home") else panic("nothing is saved"))
}

// Chooses a file that has this text, in the file field that accepts its extension.
pub fn choose_file(tab: BrowserTab, extension: Str, text: Str) {
  tab.add_file("chosen{extension}", "text/plain", text.bytes)
  tab.type(css(`input[accept^="` + extension + `"]`), "chosen{extension}")
}

// Books a shipment from its card, on the Shipments screen.
pub fn book(tab: BrowserTab, name: Str, on: Str, quotes: [(Str, Str)] = []) {
  tab.click("Book {name}")
  tab.type(role(:field, "Leaves on"), on)
  for (cost, amount) in quotes { tab.type(role(:field, cost), amount) }
  tab.click(role(:button, "Book"))
}

// Ticks or unticks "Travels lying flat" in an object's form, and saves it.
pub fn turn(tab: BrowserTab, title: Str) {
  tab.click("Objects")
  tab.click(title)
  tab.click("Travels lying flat")
  tab.click("Save")
}

// The text of whatever a selector finds on one shipment's card.
pub fn on_card(tab: BrowserTab, name: Str, selector: Str) -> List<Text> {
  tab.texts(css(`.shipment[aria-label="` + name + `"] ` + selector))
}

// Adds a brass plaque of 49 × 38 × 8 cm and 17 kg by the form, with these other fields.
pub fn add_new_plaque(tab: BrowserTab, others: [(Str, Str)]) {
  tab.click("Objects")
  tab.click("Add an object")
  sizes = [("Height (cm)", "49"), ("Width (cm)", "38"), ("Depth (cm)", "8"), ("Weight (kg)", "17")]
  for (label, text) in others { tab.type(role(:field, label), text) }
  for (label, text) in sizes { tab.type(role(:field, label), text) }
  tab.type(role(:field, "Title"), "New plaque")
  tab.click("Save")
  tab.click("Shipments")
}

// The inline style of each element that a selector finds among numbered siblings, as in
// "li:nth-child(#)".
pub fn styles(tab: BrowserTab, selector: Str, count: Size) -> List<Text> {
  List.filled_by(
    count,
    at => tab.attribute(css(selector.replace("#", "{at + 1}")), "style") else "",
  )
}
