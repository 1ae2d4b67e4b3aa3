// A piece is an object that has all the details that a plan needs.
import ./artworks { Artwork }
import ./terms { Padding, Thickness }
import ./units { Day, Length, Value, Weight }

// That's the longest object that can be entered, in the thickest padding.
pub const longest_slot_cm = 2100

// A size in whole centimetres.
pub data Extent { width: Int, depth: Int, height: Int }

pub fn Extent.volume(self) -> Int { @width * @depth * @height }

pub fn Extent.surface(self) -> Int { 2 * (@width * @depth + @width * @height + @depth * @height) }

pub fn Extent.has_sides_up_to(self, longest: Int) -> Bool {
  0 < @width <= longest and 0 < @depth <= longest and 0 < @height <= longest
}

pub type Piece {
  pub readonly artwork: Artwork,
  pub readonly city: Int,
  pub readonly value: Value,
  pub readonly release: Day,
  pub readonly weight: Weight,
  pub readonly padding: Thickness,
  // The room that it takes with its padding. It stands upright, and is turned to face the front.
  pub readonly slot: Extent,
}
  claim @artwork.details.value == @value
  claim @artwork.details.release == @release
  claim @artwork.details.weight == @weight
  claim has_room(@slot, @artwork, @padding) and is_snug(@slot, @artwork, @padding)
  claim @slot.has_sides_up_to(longest_slot_cm)

// The object fits upright in the slot, one way round or the other, with padding on all six sides.
pub spec fn has_room(slot: Extent, artwork: Artwork, padding: Int) -> Bool {
  height = artwork.details.height else return false
  width = artwork.details.width else return false
  depth = artwork.details.depth else return false
  (across, deep) = ((slot.width - 2 * padding) * 10, (slot.depth - 2 * padding) * 10)
  height.units <= (slot.height - 2 * padding) * 10
    and ((width.units <= across and depth.units <= deep)
      or (depth.units <= across and width.units <= deep))
}

// The slot has less than a centimetre to spare in each direction.
spec fn is_snug(slot: Extent, artwork: Artwork, padding: Int) -> Bool {
  height = artwork.details.height else return false
  width = artwork.details.width else return false
  depth = artwork.details.depth else return false
  (slot.height - 2 * padding - 1) * 10 < height.units
    and (slot.width - 2 * padding - 1) * 10 < max(width.units, depth.units)
    and (slot.depth - 2 * padding - 1) * 10 < min(width.units, depth.units)
}

// Returns none if any of the object's details is missing.
pub fn Piece.from(artwork: Artwork, city: Int, padding: Padding) -> Piece? {
  claim (result is none) == artwork.details.has_gaps()
  claim if result is some(piece) {
    piece.artwork == artwork
      and piece.city == city
      and piece.padding == padding.around(artwork.details.material)
  }

  Piece.in_foam(artwork, city, padding.around(artwork.details.material))
}

// The same, for foam of a given thickness, whatever the terms now say.
pub fn Piece.in_foam(artwork: Artwork, city: Int, foam: Thickness) -> Piece? {
  details = artwork.details
  (width, depth) = (padded(try details.width, foam), padded(try details.depth, foam))
  height = padded(try details.height, foam)
  Piece {
    artwork,
    city,
    value: try details.value,
    release: try details.release,
    weight: try details.weight,
    padding: foam,
    slot: Extent { width: max(width, depth), depth: min(width, depth), height },
  }
}

// The largest go first, so that each crate is sized by the first object in it. Ties go by the other
// measurements, and not by the order in which the objects were entered.
pub fn largest_first(pieces: [Piece]) -> List<Piece> {
  claim is_permutation(result, pieces)

  pieces.sorted_by(piece => {
    slot = piece.slot
    (-slot.width * slot.height, -slot.width, -slot.depth, -piece.weight.units)
  })
}

fn padded(length: Length, foam: Thickness) -> Int { length.units.ceil_div(10) + 2 * foam }
