// Objects in the example are laid flat, and followed from the form to the budget.
import csv
import test_tabs { BrowserTab, css, open_tab, role }
import ./visits {
  cells_in, choose_file, crate_with, import_csv, on_card, saved_project, set, total, turn,
}

with test_tabs

const door = "Carved palace door"

fn set_limit(tab: BrowserTab, label: Str, centimetres: Str) {
  tab.click("Terms")
  set(tab, label, centimetres)
  tab.click("Shipments")
}

fn unresolved(tab: BrowserTab) -> List<Text> { tab.texts(css(".unresolved h3")) }

test "the door is shipped once it's laid flat, with its measurements as they were, until Undo" {
  tab = open_tab("/")
  tab.click("Change {door}")
  expect not tab.is_checked("Travels lying flat") and tab.count(css(".preview .danger")) == 1
  tab.click("Travels lying flat")
  expect tab.texts(css(".preview p"))
    == ["228 × 116 × 39 cm, 153 kg", "With 7 cm of foam all round"]
  expect total(tab) == "$164,902"
  tab.click("Save")
  expect crate_with(tab, "Berlin 3", door) == ["228 × 116 × 39 cm, 153 kg", door, "Lying flat"]
  expect on_card(tab, "Berlin 3", ":is(header p, .apart)") == [
    "Leaves 6 Dec 2027",
    "1 object in 1 crate, with 1 courier",
    "$10,618",
    "Must fly apart from Berlin 2, on a different aircraft.",
  ]
  expect unresolved(tab).size == 3 and total(tab) == "$175,520"

  tab.click("Objects")
  expect cells_in(tab, 4).filter(it => it.contains("flat")) == ["208 × 96 × 9 cm 64 kg Lying flat"]
  tab.click("Undo")
  expect not tab.is_visible("Lying flat")
  tab.click("Shipments")
  expect unresolved(tab).has(door) and total(tab) == "$164,902"
}

test "a flat crate that's over a limit is the one that the reason gives" {
  tab = open_tab("/")
  turn(tab, door)
  set_limit(tab, "Longest crate", "227")
  expect unresolved(tab).has(door)
  expect tab.is_visible(
    "Its crate would be 228 × 116 × 39 cm, and the carrier takes up to 227 × 200 × 160 cm."
  )
  set_limit(tab, "Longest crate", "228")
  expect on_card(tab, "Berlin 3", ".title") == [door]
}

test "laying the staff down brings the altar together under a low limit" {
  tab = open_tab("/")
  staff = "Rattle staff (ukhurhe)"
  reason = "The crate for “{staff}” would be 28 × 28 × 156 cm"
  set_limit(tab, "Tallest crate", "150")
  expect unresolved(tab).has(staff) and tab.has_text(css("body"), reason)
  turn(tab, staff)
  tab.click("Shipments")
  expect crate_with(tab, "Berlin 1", staff) == ["146 × 28 × 38 cm, 24 kg", staff, "Lying flat"]
  expect on_card(tab, "Berlin 1", ".set-tag").count(it => it == "Ancestral altar") == 4
  expect not tab.has_text(css("body"), reason) and total(tab) == "$164,972"
}

test "one flat plaque has a crate of its own, and three share one side by side" {
  tab = open_tab("/")
  (oba, chief, trader) =
    ("Plaque: Oba with attendants", "Plaque: Warrior chief", "Plaque: Portuguese trader")
  turn(tab, oba)
  tab.click("Shipments")
  expect crate_with(tab, "London 1", oba) == ["65 × 54 × 34 cm, 33 kg", oba, "Lying flat"]
  expect on_card(tab, "London 1", ".total") == ["$30,603"]
  turn(tab, chief)
  turn(tab, trader)
  tab.click("Shipments")
  expect crate_with(tab, "London 1", oba)
    == ["144 × 65 × 34 cm, 79 kg", oba, "Lying flat", chief, "Lying flat", trader, "Lying flat"]
  expect on_card(tab, "London 1", ".total") == ["$30,187"]
}

test "an object whose height is its smallest measurement keeps its crate, and is still marked" {
  tab = open_tab("/")
  turn(tab, "Coral bead crown")
  tab.click("Budget")
  tab.click("Include packing lists")
  expect crate_with(tab, "Leiden 1", "Coral bead crown")
    == ["37 × 36 × 44 cm, 11 kg", "Coral bead crown", "Lying flat"]
  expect total(tab) == "$164,902"
}

fn exported(tab: BrowserTab) -> List<List<Text>> {
  tab.click("Export CSV")
  csv.rows(tab.downloads().last()?.text() else "", ',')
}

fn as_csv(rows: [List<Text>]) -> Text { rows.map(row => row.join(",")).join("\n") }

// The door is in row 20, and "Lying flat" is column 14.
fn with_door(take rows: List<List<Text>>, cell: Str) -> List<List<Text>> {
  var changed = rows
  changed[19][13] = cell
  changed
}

test "lying flat goes out and comes back in a spreadsheet's last column" {
  tab = open_tab("/?screen=objects")
  rows = exported(tab)
  expect rows.map(row => row[row.size - 1]) == ["Lying flat"] + List.filled(27, Text("no"))
  expect import_csv(tab, as_csv(with_door(rows, "YES"))) == []
  expect total(tab) == "$175,520"
  expect import_csv(tab, as_csv(with_door(rows, ""))) == []
  expect total(tab) == "$175,520"
  expect import_csv(tab, as_csv(rows.map(row => row[..13].map(cell => cell)))) == []
  expect total(tab) == "$175,520"
  expect exported(tab) == with_door(rows, "yes") and rows[19][7..10] == ["208.0", "96.0", "9.0"]

  expect import_csv(tab, as_csv(with_door(rows, "sideways")))
    == ["Row 20: Lying flat is “sideways”, but should be yes or no."]
  expect import_csv(tab, as_csv(with_door(rows, "no"))) == []
  expect total(tab) == "$164,902" and exported(tab) == rows
}

test "an object stays flat after a reload and in a file, and can then be stood up" {
  tab = open_tab("/")
  turn(tab, door)
  tab.reload()
  expect_door_flat(tab)
  tab.click("Save to file")
  tab.click("New")
  tab.click("Replace")
  expect total(tab) == "$0"
  choose_file(tab, ".json", tab.downloads()[0].text())
  expect_door_flat(tab)
  turn(tab, door)
  expect total(tab) == "$164,902" and cells_in(tab, 4).has("208 × 96 × 9 cm 64 kg")
}

fn expect_door_flat(tab: BrowserTab) {
  tab.click("Objects")
  tab.click(door)
  expect tab.is_checked("Travels lying flat") and total(tab) == "$175,520"
  tab.click("Cancel")
}

test "the next object's form starts upright, though the last was laid flat" {
  tab = open_tab("/?screen=objects")
  tab.click("Add an object")
  for label in ["Title", "Institution", "City"] { tab.type(role(:field, label), "Ghent") }
  tab.click("Travels lying flat")
  tab.click("Save and add another")
  expect saved_project(tab).artworks.last()?.details.is_flat == true
  expect tab.value("Title") == "" and not tab.is_checked("Travels lying flat")
}

test "a form that was already open doesn't stand up what another tab has laid flat" {
  tab = open_tab("/")
  tab.click("Change {door}")
  tab.type(role(:field, "Title"), "Door")
  turn(open_tab("/"), door)

  // The first press only points out what the other tab has changed.
  tab.click("Save")
  expect tab.is_checked("Travels lying flat")
  tab.click("Save")
  expect on_card(tab, "Berlin 3", ":is(.title, .badge)") == ["Door", "Lying flat"]
}
