// A shipment is a load of crates that leaves one city on one day. Only this file can make one, and
// it can't make one that breaks a limit or leaves too soon.
import time { Date }
import ./artworks { Artwork }
import ./bookings { Booking, Quotes, are_as_booked }
import ./breaches { Overload, first_breach, is_from, is_within, overload, total_value }
import ./crates {
  Crate, are_well_shared, copies_in, have_gained, holds, members_in, pack, value_of,
}
import ./lenders { Cost }
import ./pieces { Piece, largest_first }
import ./recrating { crated_within, most_recrated }
import ./schedule { departure, is_last_ready_on, is_released }
import ./terms { Terms }

pub type Shipment {
  pub readonly terms: Terms,
  pub readonly city: Int,
  pub readonly crates: List<Crate>,
  pub readonly value: Int,
  pub readonly leaves: Date,
  // The day that its earliest objects could have left, had they not waited for others.
  pub readonly first_ready: Date,
  pub readonly booking: Booking? = none,
}
  claim is_from(@crates, @city) and is_within(@crates, @terms.limits)
  claim @value == value_of(@crates)
  claim is_released(@crates, @leaves)
  claim time.epoch_day(@first_ready) <= time.epoch_day(@leaves)
  // Its crates and its day are those of its booking, if it has one, and otherwise follow the terms.
  claim if @booking is some(booking) {
    are_as_booked(@crates, booking.crates) and @leaves == booking.day and @city == booking.city
  }
  claim if @booking is none {
    are_well_shared(@crates, @terms) and is_last_ready_on(@crates, @terms.timing, @leaves)
  }

pub spec fn has_all(load: [Crate], wanted: [Crate]) -> Bool {
  every crate in wanted {
    every piece in crate.pieces { copies_in(load, piece.artwork) > 0 }
  }
}

// Crates the pieces as one shipment, or fails with the limit that prevents it.
pub fn Shipment.carrying(pieces: [Piece], terms: Terms) -> Shipment fails Overload {
  require not pieces.is_empty()
  claim if succeeds {
    result.terms == terms and result.booking is none and have_gained(result.crates, [], pieces)
  }

  claim if fails found {
    have_gained(found.crates, [], pieces)
      and are_well_shared(found.crates, terms)
      and found.limits == terms.limits
      and found.city == pieces[0].city
  }

  ordered = largest_first(pieces)
  prove every piece: Piece { ordered.has(piece) == pieces.has(piece) }
  prove every artwork: Artwork {
    ordered.count(piece => piece.artwork == artwork)
      == pieces.count(piece => piece.artwork == artwork)
  }

  prove every set: Text {
    ordered.count(piece => piece.artwork.set == set)
      == pieces.count(piece => piece.artwork.set == set)
  }

  var crates = List<Crate>()
  pack(edit crates, ordered, terms)

  city = pieces[0].city
  if overload(crates, city, terms.limits) is some(found) {
    if found.breach is not (:weight(_) | :volume(_)) or pieces.size > most_recrated { fail found }
    crates = crated_within([], ordered, city, terms) else fail found
  }

  leaves = departure(crates, terms.timing)
  Shipment { terms, city, value: total_value(crates), crates, leaves, first_ready: leaves }
}

// Sends a booking's crates on its day.
pub fn Shipment.booked(take crates: List<Crate>, booking: Booking, terms: Terms) -> Shipment {
  proved require are_as_booked(crates, booking.crates) and is_released(crates, booking.day)
  proved require is_from(crates, booking.city) and is_within(crates, terms.limits)
  claim result.crates == crates and result.booking == booking and result.terms == terms

  (city, leaves) = (booking.city, booking.day)
  Shipment { terms, city, value: total_value(crates), crates, leaves, first_ready: leaves, booking }
}

// Returns the two as one shipment, unless that would break a limit. Nothing joins a booked one.
pub fn Shipment.joined(self, other: Shipment) -> Shipment? {
  proved require other.terms == @terms and @booking is none and other.booking is none
  claim if result is some(both) { both.terms == @terms and both.booking is none }
  claim if result is some(both) {
    every artwork: Artwork {
      copies_in(both.crates, artwork)
        == copies_in(@crates, artwork) + copies_in(other.crates, artwork)
    }
  }

  claim if result is some(both) {
    every set: Text {
      members_in(both.crates, set) == members_in(@crates, set) + members_in(other.crates, set)
    }
  }

  claim if result is some(both) {
    every piece: Piece {
      holds(both.crates, piece) == (holds(@crates, piece) or holds(other.crates, piece))
    }
  }

  claim if result is some(both) {
    time.epoch_day(both.leaves) == max(time.epoch_day(@leaves), time.epoch_day(other.leaves))
      and time.epoch_day(both.first_ready)
        == min(time.epoch_day(@first_ready), time.epoch_day(other.first_ready))
  }

  // Most pairs are ruled out here, before any crate is repacked.
  if other.city != @city or @value + other.value > @terms.limits.value { return none }

  var crates = @crates
  for at, crate in other.crates {
    invariant every artwork: Artwork {
      copies_in(crates, artwork)
        == copies_in(@crates, artwork) + copies_in(other.crates[..at], artwork)
    }

    pack(edit crates, crate.pieces, @terms)
  }

  if first_breach(crates, @city, @terms.limits) is not none { return none }
  Shipment {
    terms: @terms,
    city: @city,
    value: total_value(crates),
    leaves: departure(crates, @terms.timing),
    first_ready: min(@first_ready, other.first_ready),
    crates,
  }
}

// Only a booked shipment has any.
pub fn Shipment.quotes(self) -> Quotes { @booking?.quotes else Quotes {} }

pub fn Shipment.is_quoted(self, cost: Cost) -> Bool { @quotes().of_cost(cost) is not none }

pub fn Shipment.pieces(self) -> List<Piece> { @crates.flat_map(crate => crate.pieces) }

pub fn Shipment.object_count(self) -> Int { @crates.sum(crate => crate.pieces.size) }

// Whether it has every object that's in these crates, however it has crated them.
pub fn Shipment.carries_all(self, crates: [Crate]) -> Bool {
  claim result == has_all(@crates, crates)

  crates.all(crate => crate.pieces.all(piece => @carries(piece.artwork)))
}

fn Shipment.carries(self, artwork: Artwork) -> Bool {
  claim result == (copies_in(@crates, artwork) > 0)

  @crates.any(crate => crate.pieces.any(piece => piece.artwork == artwork))
}
