import test_tabs { BrowserTab, css, open_tab }
import ./rules/project { Entry }
import ./rules/samples { booked, plaque, project_of, sized, weighing }
import ./rules/units { Name }
import ./visits { add_new_plaque, book, on_card, open_project, open_with }

with test_tabs

test "each unresolved object says what holds it back" {
  var bare = plaque("Bare", value: none, set: "Pair")
  bare.details.depth = none
  tab = open_with([
    plaque("Fine"),
    plaque("Dear", value: 5_000_001),
    sized(plaque("Tall"), 200, 30, 10),
    weighing(plaque("Heavy"), 600),
    plaque("Partner", set: "Pair"),
    bare,
  ])

  expect tab.texts(css(".unresolved h3")) == ["Dear", "Tall", "Heavy", "Partner", "Bare"]
  expect tab.texts(css(".unresolved .reason")) == [
    "By itself it is worth $5,000,001, and the insurer's limit for a shipment is $5,000,000.",
    "Its crate would be 46 × 26 × 226 cm, and the carrier takes up to 300 × 200 × 160 cm.",
    "Its crate would weigh 612 kg, and the carrier's limit for a crate is 500 kg.",
    "It waits for the details of “Bare”, so that the set can travel together.",
    "It still needs its measurements and agreed value.",
  ]

  expect tab.texts(css(".piece .title")) == ["Fine"]
  expect tab.texts(css(".sets .badge, .sets .where")) == ["Held back", "2 objects unresolved"]
}

test "a set that travels together says in which shipment" {
  tab = open_with([plaque("A", set: "Pair"), plaque("B", set: "Pair", institution: "Other")])
  expect tab.texts(css(".sets li :is(h3, .badge, p)"))
    == ["Pair", "Together", "2 objects in Leeds 1"]
  expect tab.is_visible("Nothing is held back. Every object has a crate.")
}

test "a parted set gives every limit that parts it, once" {
  tab = open_with([
    plaque("A", value: 3_000_000, set: "Five"),
    plaque("B", value: 2_500_000, set: "Five"),
    plaque("C", set: "Five", city: "Ghent"),
    sized(plaque("D", set: "Five", city: "Ghent"), 200, 30, 10),
    plaque("E", set: "Five", city: "Basel"),
  ])

  expect tab.texts(css(".sets li :is(.badge, p)")) == [
    "Parted",
    "Its objects are in Leeds, Ghent and Basel, and a shipment leaves from one city.",
    "The part with “A” and “B” is worth $5,500,000, and the insurer's limit for a shipment is $5,000,000.",
    "The crate for “D” would be 46 × 26 × 226 cm, and the carrier takes up to 300 × 200 × 160 cm.",
    "1 object in Leeds 1, 1 object in Leeds 2, 1 object in Ghent 1, 1 object unresolved and 1 object in Basel 1",
  ]
}

test "a set may be too heavy or too bulky for one shipment" {
  var entered = project_of(
    List.filled(4, weighing(plaque("A", set: "Heavy"), 400))
      + List.filled(3, sized(plaque("B", set: "Bulky"), 74, 84, 84))
  )
  entered.terms.limits.shipment_volume = 2
  entered.terms.packing.most_in_a_crate = 1
  expect open_project(entered).texts(css(".sets .reason")) == [
    "Together the set weighs 1,648 kg in crates, and the carrier's limit for a shipment is 1,500 kg.",
    "Together the set takes up 3 m³ in crates, and the carrier's limit for a shipment is 2 m³.",
  ]
}

test "a set that only fits when it's recrated is together, with no reason above it" {
  var entered = project_of([
    weighing(sized(plaque("B", set: "Three"), 59, 29, 13), 16),
    weighing(sized(plaque("A", set: "Three"), 37, 29, 11), 14),
    weighing(sized(plaque("C", set: "Three"), 38, 29, 6), 5),
  ])

  entered.terms.limits.shipment_weight = 67
  tab = open_project(entered)
  expect tab.texts(css(".sets li :is(.badge, p)")) == ["Together", "3 objects in Leeds 1"]
  expect tab.texts(css(".gauge span"))[1] == "67 of 67 kg"
}

test "an object that waits names only what's missing from its own set" {
  tab = open_with([
    plaque("A", set: "Pair"),
    plaque("B", value: none, set: "Pair"),
    plaque("C", value: none),
    plaque("D", value: none, set: "Other"),
  ])

  expect tab.texts(css(".unresolved .reason"))[0]
    == "It waits for the details of “B”, so that the set can travel together."
}

test "an object that waits names three others, and counts any more" {
  titles: List<Name> = ["B", "C", "D", "E"]
  awaited = titles.map(title => plaque(title, value: none, set: "Five"))
  expect open_with([plaque("A", set: "Five")] + awaited).texts(css(".unresolved .reason"))[0]
    == "It waits for the details of “B”, “C”, “D” and 1 more, so that the set can travel together."
}

fn note_on(tab: BrowserTab, set: Str) -> List<Text> {
  all = tab.texts(css(".sets li :is(h3, .badge, p)"))
  from = all.find(set) else panic("no such set")
  size =
    all[from..].find_where(it => it.contains(" object") and it[0].is_digit()) else panic("it ends")
  all[from + 1..from + size + 1]
}

test "a set that a limit parts anyway gives both that limit and its bookings" {
  tab = open_tab("/")
  limit =
    "Together the set is worth $6,200,000, and the insurer's limit for a shipment is $5,000,000."
  book(tab, "London 3", "2027-09-22")
  expect note_on(tab, "Pair of leopards") == [
    "Parted",
    limit,
    "Part of it is booked in London 3, and nothing joins a booked shipment.",
    "1 object in London 2 and 1 object in London 3",
  ]

  book(tab, "London 2", "2027-09-20")
  expect note_on(tab, "Pair of leopards")[1..3] == [
    limit,
    "Part of it is booked in London 2 and London 3, and nothing joins a booked shipment.",
  ]
}

test "an object that joins a booked set goes by itself, and its gaps hold nothing back" {
  tab = open_tab("/")
  book(tab, "London 1", "2027-04-26")
  expect note_on(tab, "Palace pillar plaques") == ["Together", "4 objects in London 1"]
  add_new_plaque(tab, [
    ("Institution", "Thameside Museum"),
    ("City", "London"),
    ("Belongs with the set", "Palace pillar plaques"),
    ("Agreed value ($)", "100000"),
    ("Release date", "2027-03-01"),
  ])

  expect on_card(tab, "London 2", ":is(.leaves, .title)") == ["Leaves 15 Mar 2027", "New plaque"]
  expect note_on(tab, "Pair of leopards").last() == "1 object in London 3 and 1 object in London 4"
  reason = "Part of it is booked in London 1, and nothing joins a booked shipment."
  expect note_on(tab, "Palace pillar plaques")
    == ["Parted", reason, "4 objects in London 1 and 1 object in London 2"]

  tab.click("Objects")
  tab.type(css(`input[type="search"]`), "New plaque")
  tab.click("New plaque")
  tab.type("Agreed value ($)", "")
  tab.click("Save")
  tab.click("Shipments")
  expect tab.texts(css(".unresolved h3")).has("New plaque")
  expect on_card(tab, "London 1", ".piece").size == 6
  expect note_on(tab, "Palace pillar plaques")
    == ["Parted", reason, "4 objects in London 1 and 1 object unresolved"]
}

test "a set's unbooked objects wait for each other, and each limit is given once" {
  var entered = booked(project_of([plaque("A", set: "Set")]), "Leeds 1", "2027-03-01")
  entered.add(plaque("B", set: "Set"))
  entered.add(plaque("C", release: "2030-01-01", set: "Set"))
  entered.add(sized(plaque("D", set: "Set"), 200, 30, 10))
  expect note_on(open_project(entered), "Set") == [
    "Parted",
    "The crate for “D” would be 46 × 26 × 226 cm, and the carrier takes up to 300 × 200 × 160 cm.",
    "Part of it is booked in Leeds 1, and nothing joins a booked shipment.",
    "1 object in Leeds 1, 2 objects in Leeds 2 and 1 object unresolved",
  ]
}

test "a limit that parts a booked set is still given while another of it has details missing" {
  var entered = project_of(List.filled(2, plaque("A", value: 3_000_000, set: "Set")))
  entered = booked(entered, "Leeds 1", "2027-03-01")
  entered.add(plaque("C", value: none, set: "Set", city: "Ghent"))
  expect note_on(open_project(entered), "Set") == [
    "Parted",
    "Its objects are in Leeds and Ghent, and a shipment leaves from one city.",
    "The part with “A” and “A” is worth $6,000,000, and the insurer's limit for a shipment is $5,000,000.",
    "Part of it is booked in Leeds 1, and nothing joins a booked shipment.",
    "1 object in Leeds 1 and 2 objects unresolved",
  ]
}

test "a set that's all in one booking has no reason, though today's foam would part it" {
  var entered = project_of([plaque("A", set: "Set"), plaque("B", set: "Set")])
  entered = booked(entered, "Leeds 1", "2027-03-01")
  entered.terms.packing.padding.metal = 50
  entered.terms.limits.crate_height = 66
  expect note_on(open_project(entered), "Set") == ["Together", "2 objects in Leeds 1"]
}

test "two parts of a set that read alike each have their sentence, unless some of it is booked" {
  pair = List.filled(2, plaque("A", value: 3_000_000, set: "Set"))
  entered = project_of(pair + pair.map(it => Entry { ..it, city: "Ghent" }))
  limit = "The part with “A” and “A” is worth $6,000,000, and the insurer's limit for a shipment is $5,000,000."
  expect note_on(open_project(entered), "Set").count(it => it == limit) == 2
  booked_once = booked(entered, "Leeds 1", "2027-03-01")
  expect note_on(open_project(booked_once), "Set").count(it => it == limit) == 1
}
