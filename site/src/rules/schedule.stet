// When a load of crates leaves. The claims count days from 1970, as `Date.day_number` does.
import time { Date }
import ./crates { Crate, holds }
import ./pieces { Piece }
import ./terms { Timing }

pub spec fn is_released(crates: [Crate], day: Date) -> Bool {
  every crate in crates {
    every piece in crate.pieces { piece.release <= day }
  }
}

// The first day on which an object could leave: once it's released and packed, and no sooner than
// "Nothing leaves before".
pub spec fn ready_day(piece: Piece, timing: Timing) -> Int {
  packed = time.epoch_day(piece.release) + timing.days_to_pack
  if timing.not_before is some(first) { max(packed, time.epoch_day(first)) } else { packed }
}

// It's the day on which the last of these objects is ready, and neither sooner nor later.
pub spec fn is_last_ready_on(crates: [Crate], timing: Timing, day: Date) -> Bool {
  (every piece: Piece {
    if holds(crates, piece) { ready_day(piece, timing) <= time.epoch_day(day) }
  })
    and any piece: Piece {
      holds(crates, piece) and ready_day(piece, timing) == time.epoch_day(day)
    }
}

// Each object is ready on this day or later, or else is waiting for one of its set that is.
pub spec fn none_idle_before(crates: [Crate], timing: Timing, day: Int) -> Bool {
  every piece: Piece {
    if holds(crates, piece) {
      any fellow: Piece {
        holds(crates, fellow) and are_fellows(piece, fellow) and ready_day(fellow, timing) >= day
      }
    }
  }
}

// They're one object, or in one set.
pub spec fn are_fellows(a: Piece, b: Piece) -> Bool {
  a == b or (a.artwork.set is not none and a.artwork.set == b.artwork.set)
}

// A shipment leaves once its last object has been released and packed.
pub fn departure(crates: [Crate], timing: Timing) -> Date {
  proved require not crates.is_empty()
  claim is_released(crates, result) and is_last_ready_on(crates, timing, result)

  var last = copy crates[0].pieces[0].release
  for at, crate in crates {
    invariant is_released(crates[..at], last)
    invariant any piece: Piece { holds(crates, piece) and piece.release == last }

    for piece in crate.pieces { last = max(last, piece.release) }
  }

  packed = last.plus_days(timing.days_to_pack) else panic("a release is before 2201")
  max(packed, timing.not_before else packed)
}
