import json
import test_tabs { css, in_row, role }
import ../rules/samples { plaque, project_of, sized }
import ../visits { cells_in, choose_file, headline, open_with }

with test_tabs

test "the list gives each object's details and its shipment" {
  tab = open_with([
    sized(plaque("A", set: "Pair"), 43.5, 30, 10),
    plaque("B", value: none, city: "Ghent"),
  ])
  tab.click("Objects")
  expect cells_in(tab, 3) == ["Mill Museum Leeds", "Mill Museum Ghent"]
  expect cells_in(tab, 4) == ["43.5 × 30 × 10 cm 10 kg", "40 × 30 × 10 cm 10 kg"]
  expect cells_in(tab, 5) == ["$100,000", "not yet"]
  expect cells_in(tab, 6) == ["1 Mar 2027", "1 Mar 2027"]
  expect cells_in(tab, 7) == ["Pair", ""]
  expect cells_in(tab, 8) == ["Leeds 1", "Unresolved"]
}

test "removing objects can be undone and redone, and outlasts a reload" {
  tab = open_with([plaque("A"), plaque("B"), plaque("C")])
  tab.click("Objects")
  expect tab.is_disabled("Remove") and tab.is_disabled("Undo")
  tab.click(in_row("A", role(:checkbox)))
  tab.click(in_row("C", role(:checkbox)))
  tab.click("Remove")
  expect cells_in(tab, 2) == ["B"] and headline(tab)[0] == "1 object"
  tab.click("Undo")
  expect cells_in(tab, 2) == ["A", "B", "C"] and tab.is_disabled("Remove")
  tab.press("ctrl+shift+z")
  tab.reload()
  expect cells_in(tab, 2) == ["B"]
}

test "ticked objects are marked as a set, added to it and taken out again" {
  tab = open_with([
    plaque("A"),
    plaque("B", release: "2029-01-01"),
    plaque("C", release: "2031-01-01"),
  ])
  tab.click("Objects")
  tab.click(in_row("A", role(:checkbox)))
  tab.click(in_row("B", role(:checkbox)))
  tab.click("Belong together")
  tab.click("Keep together")
  expect tab.count(css(".field-error")) == 1
  tab.type(role(:field, "Name of the set"), "Pair")
  tab.click("Keep together")
  expect cells_in(tab, 8) == ["Leeds 1", "Leeds 1", "Leeds 2"]

  tab.click(in_row("B", role(:checkbox)))
  tab.click(in_row("C", role(:checkbox)))
  tab.click("Belong together")
  tab.click("Keep together")
  expect cells_in(tab, 7) == ["Pair", "Pair", "Pair"]

  tab.click(in_row("A", role(:checkbox)))
  tab.click("Take out of set")
  expect cells_in(tab, 7) == ["", "Pair", "Pair"]
  expect cells_in(tab, 8) == ["Leeds 1", "Leeds 2", "Leeds 2"]
}

test "the page says when naming a set would take an object away from another" {
  tab = open_with([
    plaque("A", set: "Altar"),
    plaque("B", set: "Leopards"),
    plaque("C", set: "Leopards"),
  ])

  tab.click("Objects")
  tab.click(in_row("A", role(:checkbox)))
  tab.click(in_row("B", role(:checkbox)))
  tab.click("Belong together")
  expect tab.texts(css("dialog .warning"))
    == ["This breaks up “Leopards”. The objects that aren't ticked may then travel separately."]
  tab.type(role(:field, "Name of the set"), "leopards")
  expect tab.count(css("dialog .warning")) == 0
}

test "nothing is ticked once another budget has been opened, or Undo has brought the first back" {
  tab = open_with(List.filled_by(5, at => plaque("Mine {at + 1}")))
  tab.click("Objects")
  tab.click(in_row("Mine 2", role(:checkbox)))
  expect tab.count(css("tbody :checked")) == 1
  theirs = project_of(List.filled_by(40, at => plaque("Theirs {at + 1}")))
  choose_file(tab, ".json", json.encode(theirs))
  tab.click("Replace")
  expect headline(tab)[0] == "40 objects"
  expect tab.count(css("tbody :checked")) == 0 and tab.is_disabled("Remove")
  tab.click("Undo")
  expect headline(tab)[0] == "5 objects"
  expect tab.count(css("tbody :checked")) == 0 and tab.is_disabled("Remove")
}
