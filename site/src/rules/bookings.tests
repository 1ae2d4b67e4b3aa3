import json
import ./project { Project, from_json }
import ./samples { booked, consignment_named, consignments_of, day, plaque, project_of }

// Each shipment's name, its day and its objects, with a space between crates.
fn timetable(entered: Project) -> List<Text> {
  consignments_of(entered).map(it => {
    crates = it.shipment.crates.map(crate => titles_in(crate))
    "{it.name}, {it.shipment.leaves}: {crates.join(" ")}"
  })
}

fn titles_in(crate: Crate) -> Text {
  crate.pieces.map(piece => "{piece.artwork.details.title}").join("")
}

fn booked_pair() -> Project {
  booked(project_of([plaque("A"), plaque("B")]), "Leeds 1", "2027-03-15")
}

test "nothing joins a booked shipment, though there's room in its crate" {
  var entered = booked_pair()
  entered.add(plaque("C"))
  expect timetable(entered) == ["Leeds 1, 2027-03-15: AB", "Leeds 2, 2027-03-15: C"]
  entered.cancel(copy entered.bookings[0])
  expect timetable(entered) == ["Leeds 1, 2027-03-15: ABC"]
}

test "the foam, the most in a crate and the timing don't touch a booked shipment" {
  var entered = booked_pair()
  before = consignment_named(entered, "Leeds 1").shipment.crates
  entered.terms.packing.padding.metal = 50
  entered.terms.packing.most_in_a_crate = 1
  entered.terms.timing.days_to_pack = 100
  entered.terms.timing.not_before = day("2030-01-01")
  expect timetable(entered) == ["Leeds 1, 2027-03-15: AB"]
  expect consignment_named(entered, "Leeds 1").shipment.crates == before
}

test "the others take the lowest numbers that no booking in their city has, in order of leaving" {
  var entered = project_of([
    plaque("A", release: "2027-01-01"),
    plaque("B", release: "2028-01-01"),
    plaque("C", release: "2029-01-01"),
    plaque("G", release: "2026-01-01", city: "Ghent"),
    plaque("H", release: "2033-01-01", city: "Ghent"),
  ])

  entered = booked(booked(entered, "Leeds 2", "2032-01-01"), "Leeds 3", "2029-01-01")
  entered.add(plaque("D", release: "2030-01-01"))
  entered.add(plaque("E", release: "2025-01-01"))
  expect timetable(entered) == [
    "Leeds 1, 2025-01-15: E",
    "Ghent 1, 2026-01-15: G",
    "Leeds 4, 2027-01-15: A",
    "Leeds 3, 2029-01-01: C",
    "Leeds 5, 2030-01-15: D",
    "Leeds 2, 2032-01-01: B",
    "Ghent 2, 2033-01-15: H",
  ]
}

test "a booking follows its objects when they're given new ids, and reads back as it was saved" {
  opened = booked_pair().with_new_ids(7)
  expect opened.artworks[0].id != 1 and timetable(opened) == ["Leeds 1, 2027-03-15: AB"]
  expect from_json(json.encode(opened)) == opened
}

test "a budget from before bookings opens with none" {
  entered = project_of([plaque("A")])
  older = json.encode(entered).replace(`,"bookings":[]`, "")
  expect not older.contains("bookings") and from_json(older) == entered
}

test "a file whose bookings can't be kept isn't read" {
  var entered = project_of([plaque("A"), plaque("B", release: "2028-01-01")])
  entered = booked(booked(entered, "Leeds 1", "2028-06-01"), "Leeds 2", "2028-07-01")
  text = json.encode(entered)
  (sound, damaged) = each(
    (`"number":2`, `"number":1`),
    (`"number":2`, `"number":0`),
    (`"city":1,"number":2`, `"city":9,"number":2`),
    (`"id":1,"material"`, `"id":2,"material"`),
    (`"id":1,"material"`, `"id":9,"material"`),
    (`"lender":1,"objects"`, `"lender":9,"objects"`),
    (`"foam":5`, `"foam":500`),
    ("2028-06-01", "2027-02-28"),
    (`"crate_height":160`, `"crate_height":65`),
  )

  expect from_json(text) == entered and text.contains(sound)
  expect from_json(text.replace(sound, damaged)) is none
}
