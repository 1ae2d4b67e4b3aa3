import test_tabs { BrowserTab, css, in_row, open_tab, role }
import ../rules/samples { plaque }
import ../visits { cells_in, fill, headline, open_with }

with test_tabs

fn start_adding(entries: [Entry]) -> BrowserTab {
  tab = open_with(entries)
  tab.click("Objects")
  tab.click("Add an object")
  tab
}

test "an object is added with a new lender, and is costed at once" {
  tab = start_adding([])
  fill(tab, [("Title", "A"), ("Institution", "Mill Museum"), ("City", "Leeds")])
  fill(tab, [
    ("Height (cm)", "40"), ("Width (cm)", "30"), ("Depth (cm)", "10"), ("Weight (kg)", "10"),
  ])
  expect tab.texts(css(".preview p"))[..2]
    == ["46 × 26 × 66 cm, 22 kg", "With 5 cm of foam all round"]
  fill(tab, [("Agreed value ($)", "100,000"), ("Release date", "2027-03-01")])
  tab.click("Save")
  expect headline(tab) == ["1 object", "1 shipment", "$7,025", "$7,025"]
  expect tab.count(role(:dialog)) == 0
}

test "a form with mistakes says what they are, and saves nothing" {
  tab = start_adding([])
  fill(tab, [("Title", "  "), ("Institution", "M"), ("City", "L"), ("Height (cm)", "0")])
  tab.click("Save")
  expect tab.texts(css(".field-error")) == ["This can't be left blank.", "Enter 0.1 to 2,000 cm."]
  tab.click("Cancel")
  expect tab.is_disabled("Undo")
}

test "picking an institution fills in its city, and the next object starts from the last" {
  tab = start_adding([plaque("A")])
  fill(tab, [("Title", "B"), ("Belongs with the set", "Pair"), ("Institution", "mill")])
  tab.click(role(:option, "Mill Museum"))
  tab.click("Save and add another")
  expect tab.value("Title") == "" and tab.is_focused("Title")
  fill(tab, [("Title", "C")])
  tab.press("enter")
  expect cells_in(tab, 3) == List.filled(3, "Mill Museum Leeds")
  expect cells_in(tab, 7) == ["", "Pair", "Pair"]
}

test "an unresolved object is mended from its note, and the form warns of a limit" {
  tab = open_with([plaque("A", value: none)])
  tab.click("Change A")
  fill(tab, [("Agreed value ($)", "6000000")])
  expect tab.has_text(css(".preview"), "By itself it is worth $6,000,000")
  fill(tab, [("Agreed value ($)", "100000")])
  tab.click("Save")
  expect headline(tab) == ["1 object", "1 shipment", "$7,025", "$7,025"]
  expect tab.count(css(".unresolved li")) == 0
}

test "Escape asks before it throws away a half-filled form" {
  tab = start_adding([])
  tab.press("escape")
  expect tab.count(role(:dialog)) == 0
  tab.click("Add an object")
  fill(tab, [("Title", "Half")])
  tab.press("escape")
  tab.click("Keep editing")
  expect tab.value("Title") == "Half"
  tab.press("escape")
  tab.click("Discard")
  tab.click("Add an object")
  expect tab.value("Title") == ""
}

test "the browser asks before a reload throws away a half-filled form, and only then" {
  tab = start_adding([])
  tab.reload()
  tab.click("Add an object")
  fill(tab, [("Title", "A"), ("Institution", "M"), ("City", "L")])
  tab.click("Save")
  tab.reload()
  expect tab.browser_messages() == []
  tab.click("Add an object")
  fill(tab, [("Title", "Half")])
  tab.reload()
  expect tab.browser_messages() == ["Leave site?"]
}

test "a double click on Save adds one object" {
  tab = start_adding([])
  fill(tab, [("Title", "A"), ("Institution", "M"), ("City", "L")])
  tab.double_click("Save and add another")
  tab.click("Cancel")
  expect cells_in(tab, 2) == ["A"]
}

test "two tabs change one object at once, and both changes are kept" {
  first = open_with([plaque("A", value: none)])
  second = open_tab("/")
  first.click("Change A")
  second.click("Change A")
  fill(first, [("Agreed value ($)", "100000")])
  fill(second, [("Release date", "2028-01-01")])
  second.click("Save")

  // The first press only points out what the other tab has changed.
  first.click("Save")
  expect first.value("Release date") == "2028-01-01"
  first.click("Save")
  expect second.texts(css(".leaves, .piece .value")) == ["Leaves 15 Jan 2028", "$100,000"]
  expect second.is_disabled("Undo")
}

test "a form stays its object's when another tab removes that and adds another, and brings it back" {
  var (first, bell) = (plaque("Plaque"), plaque("Bell", value: 60_000))
  (first.details.number, bell.details.number) = ("A1", "A2")
  tab = open_with([first, bell])
  tab.click("Objects")
  tab.click("Bell")
  fill(tab, [("Agreed value ($)", "75,000")])

  other = open_tab("/?screen=objects")
  other.click(in_row("Bell", role(:checkbox)))
  other.click("Remove")
  other.click("Add an object")
  fill(other, [("Title", "Cockerel"), ("Accession number", "A3"), ("Agreed value ($)", "1700000")])
  fill(other, [("Institution", "Mill Museum"), ("City", "Leeds")])
  other.click("Save")

  expect tab.value("Title") == "Bell"
  tab.click("Save")
  expect cells_in(tab, 2) == ["Plaque A1", "Cockerel A3", "Bell A2"]
  expect cells_in(tab, 5) == ["$100,000", "$1,700,000", "$75,000"]
}

test "clearing a detail makes the object unresolved again" {
  tab = open_with([plaque("A", set: "Pair")])
  tab.click("Objects")
  tab.click("A")
  fill(tab, [("Release date", ""), ("Belongs with the set", "")])
  tab.click("Save")
  expect cells_in(tab, 6) + cells_in(tab, 7) + cells_in(tab, 8) == ["not yet", "", "Unresolved"]
}

test "a number that the institution has already is pointed out" {
  var first = plaque("A")
  first.details.number = "7a"
  warning = "Another object at Mill Museum has the number 7A. Each will be crated and insured."
  for (city, is_repeated) in [("Ghent", false), ("Leeds", true)] {
    tab = start_adding([first])
    fill(tab, [
      ("Title", "B"),
      ("Accession number", "7A"),
      ("Institution", "Mill Museum"),
      ("City", city),
    ])
    tab.click("Save")
    expect cells_in(tab, 2).size == 2 and tab.is_visible(warning) == is_repeated
  }
}
