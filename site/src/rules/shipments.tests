import ./breaches { Breach }
import ./pieces { Extent }
import ./project { Entry }
import ./samples { day, pieces_of, plaque, sized, weighing }
import ./terms { Limits, Timing }

fn ship(entries: [Entry], under: Terms = Terms {}) -> Shipment {
  Shipment.carrying(pieces_of(entries), under)
}

fn breach(entries: [Entry], under: Terms = Terms {}) -> Breach? {
  _ = ship(entries, under: under) catch found { return found.breach }
  none
}

test "a shipment may be worth the limit, and not a unit more" {
  large = plaque("A", value: 4_000_000)
  expect ship([large, plaque("B", value: 1_000_000)]).value == 5_000_000
  expect breach([large, plaque("B", value: 1_000_001)]) == :value(5_000_001)
}

test "each of the carrier's limits is named when it's broken" {
  expect breach([plaque("A"), plaque("B", city: "Ghent")]) == :cities
  expect ship([sized(plaque("A"), 134, 30, 10)]).crates[0].outside().height == 160
  too_tall = Extent { width: 46, depth: 26, height: 161 }
  expect breach([sized(plaque("A"), 134.1, 30, 10)]) == :crate_size(too_tall)
  expect breach([weighing(plaque("A"), 488)]) is none
  expect breach([weighing(plaque("A"), 489)]) == :crate_weight(501)
  expect breach(List.filled(4, weighing(plaque("A"), 400))) == :weight(1648)
  small = Terms { limits: Limits { shipment_volume: 1 } }
  expect breach([sized(plaque("A"), 74, 84, 84)], under: small) is none
  expect breach([sized(plaque("A"), 75, 84, 84)], under: small) == :volume(1_010_000)
}

test "it leaves when its last object has been released and packed" {
  both = [plaque("A", release: "2027-12-25"), plaque("B", release: "2027-03-01")]
  expect ship(both).leaves == day("2028-01-08")
  later = Terms { timing: Timing { not_before: day("2028-06-01") } }
  expect ship(both, under: later).leaves == day("2028-06-01")
  sooner = Terms { timing: Timing { days_to_pack: 0, not_before: day("2027-01-01") } }
  expect ship(both, under: sooner).leaves == day("2027-12-25")
}

test "two shipments join only if the limits allow it" {
  first = ship([plaque("A", value: 3_000_000)])
  both = first.joined(ship([plaque("B", release: "2027-04-01")])) else panic("they fit")
  expect (both.crates.size, both.object_count(), both.value) == (1, 2, 3_100_000)
  expect (both.first_ready, both.leaves) == (day("2027-03-15"), day("2027-04-15"))
  expect first.joined(first) is none
  heavy = ship(List.filled(2, weighing(plaque("A"), 400)))
  expect heavy.joined(heavy) is none
}
