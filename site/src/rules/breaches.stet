// The limits that a load of crates can break.
import ./artworks { Artwork }
import ./crates { Crate, are_well_shared, copies_in, goes_through, holds, value_of }
import ./pieces { Extent, Piece }
import ./project { Project }
import ./terms { Limits }

pub const cubic_cm_per_cubic_metre = 1_000_000

// Each case holds the figure that's over the limit. A volume is in cubic centimetres.
pub type Breach =
  | cities
  | value(Int)
  | crate_size(Extent)
  | crate_weight(Int)
  | weight(Int)
  | volume(Int)

pub fn total_value(crates: [Crate]) -> Int {
  claim result == value_of(crates)

  crates.sum(crate => crate.value())
}

pub fn total_weight(crates: [Crate]) -> Int { crates.sum(crate => crate.weight()) }

pub fn total_volume(crates: [Crate]) -> Int { crates.sum(crate => crate.outside().volume()) }

pub spec fn is_from(crates: [Crate], city: Int) -> Bool {
  every crate in crates {
    every piece in crate.pieces { piece.city == city }
  }
}

pub spec fn is_within(crates: [Crate], limits: Limits) -> Bool {
  value_of(crates) <= limits.value
    and total_weight(crates) <= limits.shipment_weight
    and total_volume(crates) <= limits.shipment_volume * cubic_cm_per_cubic_metre
    and every crate in crates {
      goes_through(limits, crate.outside()) and crate.weight() <= limits.crate_weight
    }
}

// Returns the first limit that stops these crates from leaving a city as one shipment.
pub fn first_breach(crates: [Crate], city: Int, limits: Limits) -> Breach? {
  claim (result is none) == (is_from(crates, city) and is_within(crates, limits))

  // The limit that's named is really broken, and by the figure that's given.
  claim match result {
    none => true
    some(:cities) => not is_from(crates, city)
    some(:value(value)) => value == value_of(crates) and value > limits.value
    some(:crate_size(size)) => not goes_through(limits, size)
      and any crate in crates { crate.outside() == size }
    some(:crate_weight(kg)) => kg > limits.crate_weight
      and any crate in crates { crate.weight() == kg }
    some(:weight(kg)) => kg == total_weight(crates) and kg > limits.shipment_weight
    some(:volume(volume)) =>
      volume == total_volume(crates) and volume > limits.shipment_volume * cubic_cm_per_cubic_metre
  }

  if crates.any(crate => crate.pieces.any(piece => piece.city != city)) { return :cities }
  value = total_value(crates)
  if value > limits.value { return :value(value) }
  for crate in crates {
    if not goes_through(limits, crate.outside()) { return :crate_size(crate.outside()) }
    if crate.weight() > limits.crate_weight { return :crate_weight(crate.weight()) }
  }

  (weight, volume) = (total_weight(crates), total_volume(crates))
  if weight > limits.shipment_weight { return :weight(weight) }
  if volume > limits.shipment_volume * cubic_cm_per_cubic_metre { return :volume(volume) }
  none
}

// Crates that can't go as one shipment, and why not.
pub type Overload {
  pub readonly crates: List<Crate>,
  pub readonly city: Int,
  pub readonly limits: Limits,
  pub readonly breach: Breach,
}
  claim first_breach(@crates, @city, @limits) == @breach

// The limits are this project's, and the crates hold its own objects, none of them twice. The city
// is one of theirs, so only a load that's really in two cities can be said to be.
pub spec fn Overload.is_fair_to(self, project: Project) -> Bool {
  @limits == project.terms.limits
    and are_well_shared(@crates, project.terms)
    and (every piece: Piece {
      if holds(@crates, piece) { project.has_piece(piece) }
    })
    and (every artwork: Artwork { copies_in(@crates, artwork) <= 1 })
    and (any piece: Piece { holds(@crates, piece) and piece.city == @city })
}

pub fn overload(crates: [Crate], city: Int, limits: Limits) -> Overload? {
  claim (result is none) == (is_from(crates, city) and is_within(crates, limits))

  breach = try first_breach(crates, city, limits)
  Overload { crates, city, limits, breach }
}
