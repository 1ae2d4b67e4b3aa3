// Merges small shipments into fewer, fuller ones. A shipment is only ever merged whole, so objects
// that are together stay together.
import time { Date, days_between }
import ./artworks { Artwork }
import ./crates { copies_in, holds, members_in }
import ./pieces { Piece }
import ./shipments { Shipment }
import ./terms { Terms }

pub spec fn is_aboard(shipments: [Shipment], piece: Piece) -> Bool {
  any shipment in shipments { holds(shipment.crates, piece) }
}

// How many times these shipments' crates hold an object.
pub spec fn copies_aboard(shipments: [Shipment], artwork: Artwork) -> Int {
  shipments.sum(shipment => copies_in(shipment.crates, artwork))
}

// How many of these shipments carry some of a set.
pub spec fn carriers_of(shipments: [Shipment], set: Str) -> Int {
  shipments.count(shipment => members_in(shipment.crates, set) > 0)
}

pub spec fn all_follow(shipments: [Shipment], terms: Terms) -> Bool {
  every shipment in shipments { shipment.terms == terms }
}

// No object is kept back for longer than `longest_wait` days, if that's given. This is the "first
// fit decreasing" way to fill bins, which is quick and seldom far from the fewest.
pub fn consolidate(lots: [Shipment], terms: Terms, longest_wait: Int?) -> List<Shipment> {
  proved require all_follow(lots, terms)
  claim all_follow(result, terms)
  claim every artwork: Artwork {
    copies_aboard(result, artwork) == copies_aboard(lots, artwork)
  }

  claim every set: Text { carriers_of(result, set) <= carriers_of(lots, set) }
  claim every piece: Piece {
    if is_aboard(result, piece) { is_aboard(lots, piece) }
  }

  waves = wave_starts(lots, longest_wait)
  ordered = lots.sorted_by(lot => (wave_of(waves, lot), -lot.value))
  var merged = List<Shipment>()
  for at, lot in ordered {
    invariant every artwork: Artwork {
      copies_aboard(merged, artwork) == copies_aboard(ordered[..at], artwork)
    }

    invariant every set: Text { carriers_of(merged, set) <= carriers_of(ordered[..at], set) }
    invariant every piece: Piece {
      if is_aboard(merged, piece) { is_aboard(lots, piece) }
    }

    merge(edit merged, lot, longest_wait)
  }

  merged.sorted_by(shipment => (shipment.leaves, shipment.city))
}

// Adds a lot to the first shipment that can take it, or else sends it by itself.
fn merge(edit merged: List<Shipment>, lot: Shipment, longest_wait: Int?) {
  proved require all_follow(merged, lot.terms)
  claim all_follow(merged, lot.terms)
  claim every artwork: Artwork {
    copies_aboard(merged, artwork)
      == copies_aboard(old merged, artwork) + copies_in(lot.crates, artwork)
  }

  claim every set: Text {
    carriers_of(merged, set) <= carriers_of(old merged, set) + Int(members_in(lot.crates, set) > 0)
  }

  claim every piece: Piece {
    if is_aboard(merged, piece) { is_aboard(old merged, piece) or holds(lot.crates, piece) }
  }

  if first_fit(merged, lot, longest_wait) is some((at, both)) {
    merged[at] = both
  } else {
    merged.push(lot)
  }
}

fn first_fit(merged: [Shipment], lot: Shipment, longest_wait: Int?) -> (Size, Shipment)? {
  for at, shipment in merged {
    if longest_wait is some(days) and wait_if_joined(shipment, lot) > days { continue }
    if shipment.joined(lot) is some(both) { return (at, both) }
  }

  none
}

fn wait_if_joined(a: Shipment, b: Shipment) -> Int {
  days_between(min(a.first_ready, b.first_ready), max(a.leaves, b.leaves))
}

// A wave is a city's lots that are ready within one wait of each other. Filling a wave at a time
// stops a late lot from taking a place that an early one needed.
fn wave_starts(lots: [Shipment], longest_wait: Int?) -> Map<Int, List<Date>> {
  var starts = Map<Int, List<Date>>()
  days = longest_wait else return starts
  for (day, city) in lots.map(lot => (lot.leaves, lot.city)).sorted() {
    edit waves = starts.get_or_insert(city, [])
    if waves.last() is some(start) and days_between(start, day) <= days { continue }
    waves.push(day)
  }

  starts
}

fn wave_of(starts: Map<Int, List<Date>>, lot: Shipment) -> Int {
  waves = starts.get(lot.city) else return 0
  waves.count(start => start <= lot.leaves)
}
