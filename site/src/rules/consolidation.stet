// Merges small shipments into fewer, fuller ones. A shipment is only ever merged whole, so objects
// that are together stay together.
import time { Date, days_between }
import ./artworks { Artwork }
import ./crates { copies_in, holds, members_in }
import ./pieces { Piece }
import ./schedule { are_fellows, none_idle_before }
import ./shipments { Shipment }
import ./terms { Terms }
import ./units { Days }

pub spec fn is_aboard(shipments: [Shipment], piece: Piece) -> Bool {
  any shipment in shipments { holds(shipment.crates, piece) }
}

// How many times these shipments' crates hold an object.
pub spec fn copies_aboard(shipments: [Shipment], artwork: Artwork) -> Int {
  shipments.sum(shipment => copies_in(shipment.crates, artwork))
}

// How many of these shipments carry some of a set.
pub spec fn carriers_of(shipments: [Shipment], set: Str) -> Int {
  shipments.count(shipment => members_in(shipment.crates, set) > 0)
}

// They're planned on these terms, and not fixed by a booking.
pub spec fn all_follow(shipments: [Shipment], terms: Terms) -> Bool {
  every shipment in shipments { shipment.terms == terms and shipment.booking is none }
}

// It carries one object, or objects of one set.
pub spec fn is_one_group(shipment: Shipment) -> Bool {
  every a: Piece {
    every b: Piece {
      if holds(shipment.crates, a) and holds(shipment.crates, b) { are_fellows(a, b) }
    }
  }
}

// No object aboard has waited longer than this, other than for the rest of its set.
pub spec fn keeps_to_wait(shipment: Shipment, days: Int) -> Bool {
  none_idle_before(shipment.crates, shipment.terms.timing, time.epoch_day(shipment.leaves) - days)
}

// What merging relies on: that, and that `first_ready` is early enough to measure waits from.
spec fn is_timely(shipment: Shipment, days: Int) -> Bool {
  keeps_to_wait(shipment, days)
    and none_idle_before(
      shipment.crates,
      shipment.terms.timing,
      time.epoch_day(shipment.first_ready),
    )
}

// No object is kept back for longer than `longest_wait` days, if that's given. This is the "first
// fit decreasing" way to fill bins, which is quick and seldom far from the fewest.
pub fn consolidate(lots: [Shipment], terms: Terms, longest_wait: Days?) -> List<Shipment> {
  proved require all_follow(lots, terms)
  claim all_follow(result, terms)
  claim every artwork: Artwork {
    copies_aboard(result, artwork) == copies_aboard(lots, artwork)
  }

  claim every set: Text { carriers_of(result, set) <= carriers_of(lots, set) }
  claim every piece: Piece {
    if is_aboard(result, piece) { is_aboard(lots, piece) }
  }

  claim if longest_wait is some(days) and every lot in lots { is_one_group(lot) } {
    every shipment in result { keeps_to_wait(shipment, days) }
  }

  waves = wave_starts(lots, longest_wait)
  ordered = lots.sorted_by(lot => (wave_of(waves, lot), -lot.value))
  var merged = List<Shipment>()
  for at, lot in ordered {
    invariant every artwork: Artwork {
      copies_aboard(merged, artwork) == copies_aboard(ordered[..at], artwork)
    }

    invariant every set: Text { carriers_of(merged, set) <= carriers_of(ordered[..at], set) }

    invariant if longest_wait is some(days) and every it in lots { is_one_group(it) } {
      every shipment in merged { is_timely(shipment, days) }
    }

    merge(edit merged, lot, longest_wait)
  }

  merged.sorted_by(shipment => (shipment.leaves, shipment.city))
}

// Adds a lot to the first shipment that can take it, or else sends it by itself.
fn merge(edit merged: List<Shipment>, lot: Shipment, longest_wait: Days?) {
  proved require all_follow(merged, lot.terms) and lot.booking is none
  claim all_follow(merged, lot.terms)
  claim every artwork: Artwork {
    copies_aboard(merged, artwork)
      == copies_aboard(old merged, artwork) + copies_in(lot.crates, artwork)
  }

  claim every set: Text {
    carriers_of(merged, set) <= carriers_of(old merged, set) + Int(members_in(lot.crates, set) > 0)
  }

  claim every piece: Piece {
    if is_aboard(merged, piece) { is_aboard(old merged, piece) or holds(lot.crates, piece) }
  }

  claim if longest_wait is some(days)
      and is_one_group(lot)
      and every shipment in old merged { is_timely(shipment, days) } {
    every shipment in merged { is_timely(shipment, days) }
  }

  prove if longest_wait is some(days) and is_one_group(lot) { is_timely(lot, days) }
  if first_fit(merged, lot, longest_wait) is some((at, both)) {
    prove every days: Days {
      if longest_wait == days and is_timely(merged[at], days) and is_timely(lot, days) {
        is_timely(both, days)
      }
    } by {
      stays_timely(merged[at], lot, both, days)
    }

    merged[at] = both
  } else {
    merged.push(lot)
  }
}

fn first_fit(merged: [Shipment], lot: Shipment, longest_wait: Days?) -> (Size, Shipment)? {
  proved require all_follow(merged, lot.terms) and lot.booking is none

  for at, shipment in merged {
    if longest_wait is some(days) and wait_if_joined(shipment, lot) > days { continue }
    if shipment.joined(lot) is some(both) { return (at, both) }
  }

  none
}

// Two shipments may be joined if the later one leaves within the wait of the earlier one's start.
proof fn stays_timely(a: Shipment, b: Shipment, both: Shipment, days: Int) {
  require is_timely(a, days)
    and is_timely(b, days)
    and a.terms == both.terms
    and b.terms == both.terms
  require every piece: Piece {
    holds(both.crates, piece) == (holds(a.crates, piece) or holds(b.crates, piece))
  }

  require time.epoch_day(both.first_ready)
    == min(time.epoch_day(a.first_ready), time.epoch_day(b.first_ready))
  require time.epoch_day(both.leaves) - time.epoch_day(both.first_ready) <= days
  claim is_timely(both, days)

  prove none_idle_before(both.crates, both.terms.timing, time.epoch_day(both.first_ready))
}

fn wait_if_joined(a: Shipment, b: Shipment) -> Int {
  claim result
    == max(time.epoch_day(a.leaves), time.epoch_day(b.leaves))
      - min(time.epoch_day(a.first_ready), time.epoch_day(b.first_ready))

  days_between(min(a.first_ready, b.first_ready), max(a.leaves, b.leaves))
}

// A wave is a city's lots that are ready within one wait of each other. Filling a wave at a time
// stops a late lot from taking a place that an early one needed.
fn wave_starts(lots: [Shipment], longest_wait: Days?) -> Map<Int, List<Date>> {
  var starts = Map<Int, List<Date>>()
  days = longest_wait else return starts
  for (day, city) in lots.map(lot => (lot.leaves, lot.city)).sorted() {
    edit waves = starts.get_or_insert(city, [])
    if waves.last() is some(start) and days_between(start, day) <= days { continue }
    waves.push(day)
  }

  starts
}

fn wave_of(starts: Map<Int, List<Date>>, lot: Shipment) -> Int {
  waves = starts.get(lot.city) else return 0
  waves.count(start => start <= lot.leaves)
}
