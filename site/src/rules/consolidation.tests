import ./project { Entry }
import ./samples { pieces_of, plaque }
import ./units { Name, Value }

// Each shipment is given as its objects' titles, in alphabetical order.
fn merged(entries: [Entry], wait: Days? = 60) -> List<Text> {
  lots = pieces_of(entries)
    .map(piece => Shipment.carrying([piece], Terms {}) catch _ { panic("it fits") })
  consolidate(lots, Terms {}, wait).map(
    shipment => shipment.pieces().map(piece => "{piece.artwork.details.title}").sorted().join("")
  )
}

test "the most valuable go first, so that the rest fill the gaps" {
  values: List<(Name, Value)> = [
    ("A", 2_000_000), ("B", 2_000_000), ("C", 3_000_000), ("D", 3_000_000),
  ]
  expect merged(values.map(((title, value)) => plaque(title, value: value))) == ["AC", "BD"]
}

test "each city has its own shipments, listed as they leave" {
  entries = [plaque("A", release: "2027-03-02"), plaque("B", city: "Ghent"), plaque("C")]
  expect merged(entries) == ["B", "AC"]
}

test "an object waits for others as long as is allowed, and no longer" {
  early = plaque("A", release: "2027-03-01")
  expect merged([early, plaque("B", release: "2027-04-30")]) == ["AB"]
  expect merged([early, plaque("B", release: "2027-05-01")]) == ["A", "B"]
  expect merged([early, plaque("B", release: "2200-12-31")], wait: none) == ["AB"]
}

test "a valuable lot in the middle doesn't strand the ones on both sides of it" {
  expect merged([
    plaque("A", release: "2027-01-01"),
    plaque("B", value: 900_000, release: "2027-02-20"),
    plaque("C", value: 800_000, release: "2027-04-01"),
    plaque("D", release: "2027-05-20"),
  ]) == ["AB", "CD"]
}
