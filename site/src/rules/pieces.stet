// A piece is an object that has all the details that a plan needs.
import ./artworks { Artwork, Details }
import ./terms { Padding, Thickness }
import ./units { Day, Length, Value, Weight }

// That's the longest object that can be entered, in the thickest foam.
pub const longest_slot_cm = 2100

// A size in whole centimetres.
pub data Extent { width: Int, depth: Int, height: Int }

pub fn Extent.volume(self) -> Int { @width * @depth * @height }

pub fn Extent.surface(self) -> Int { 2 * (@width * @depth + @width * @height + @depth * @height) }

// The least room for these slots, one behind another.
pub fn row_of(slots: [Extent]) -> Extent {
  claim result.depth == slots.sum(slot => slot.depth)
  claim every slot in slots { slot.width <= result.width and slot.height <= result.height }
  claim any slot in slots { slot.width == result.width }
  claim any slot in slots { slot.height == result.height }

  Extent {
    width: slots.map(slot => slot.width).max() else panic("there's a slot"),
    depth: slots.sum(slot => slot.depth),
    height: slots.map(slot => slot.height).max() else panic("there's a slot"),
  }
}

pub fn Extent.has_sides_up_to(self, longest: Int) -> Bool {
  0 < @width <= longest and 0 < @depth <= longest and 0 < @height <= longest
}

pub type Piece {
  pub readonly artwork: Artwork,
  pub readonly city: Int,
  pub readonly value: Value,
  pub readonly release: Day,
  pub readonly weight: Weight,
  pub readonly foam: Thickness,
  // The room that it takes with its foam. Upright or flat, its longer side faces the front.
  pub readonly slot: Extent,
}
  claim @artwork.details.value == @value
  claim @artwork.details.release == @release
  claim @artwork.details.weight == @weight
  claim has_room(@slot, @artwork, @foam) and is_snug(@slot, @artwork, @foam)
  claim is_never_squeezed(@slot, @artwork.details, @foam)
  claim @slot.has_sides_up_to(longest_slot_cm)

// The object's measurements in millimetres, starting with the one that's vertical as it travels.
spec fn as_it_travels(details: Details) -> (Int, Int, Int)? {
  height = (try details.height).units
  width = (try details.width).units
  depth = (try details.depth).units
  if not details.is_flat or (height <= width and height <= depth) { return (height, width, depth) }
  if width <= depth { (width, height, depth) } else { (depth, height, width) }
}

// The object fits in the slot, one way round or the other, with foam on all six sides.
pub spec fn has_room(slot: Extent, artwork: Artwork, foam: Int) -> Bool {
  (height, width, depth) = as_it_travels(artwork.details) else return false
  (across, deep) = ((slot.width - 2 * foam) * 10, (slot.depth - 2 * foam) * 10)
  height <= (slot.height - 2 * foam) * 10
    and ((width <= across and depth <= deep) or (depth <= across and width <= deep))
}

// Whichever way up it goes, the foam leaves room for its shortest, middle and longest measurements.
spec fn is_never_squeezed(slot: Extent, details: Details, foam: Int) -> Bool {
  height = details.height else return false
  width = details.width else return false
  depth = details.depth else return false
  sides = in_order(height.units, width.units, depth.units)
  room = in_order(slot.height - 2 * foam, slot.width - 2 * foam, slot.depth - 2 * foam)
  sides.0 <= room.0 * 10 and sides.1 <= room.1 * 10 and sides.2 <= room.2 * 10
}

spec fn in_order(a: Int, b: Int, c: Int) -> (Int, Int, Int) {
  (least, most) = (min(a, min(b, c)), max(a, max(b, c)))
  (least, a + b + c - least - most, most)
}

// The slot has less than a centimetre to spare in each direction.
spec fn is_snug(slot: Extent, artwork: Artwork, foam: Int) -> Bool {
  (height, width, depth) = as_it_travels(artwork.details) else return false
  (slot.height - 2 * foam - 1) * 10 < height
    and (slot.width - 2 * foam - 1) * 10 < max(width, depth)
    and (slot.depth - 2 * foam - 1) * 10 < min(width, depth)
}

// Returns none if any of the object's details is missing.
pub fn Piece.from(artwork: Artwork, city: Int, padding: Padding) -> Piece? {
  claim (result is none) == artwork.details.has_gaps()
  claim if result is some(piece) {
    piece.artwork == artwork
      and piece.city == city
      and piece.foam == padding.around(artwork.details.material)
  }

  Piece.in_foam(artwork, city, padding.around(artwork.details.material))
}

// The same, for foam of a given thickness, whatever the terms now say.
pub fn Piece.in_foam(artwork: Artwork, city: Int, foam: Thickness) -> Piece? {
  details = artwork.details
  Piece {
    artwork,
    city,
    value: try details.value,
    release: try details.release,
    weight: try details.weight,
    foam,
    slot: slot_for(try details.height, try details.width, try details.depth, details.is_flat, foam),
  }
}

pub fn slot_for(
  height: Length,
  width: Length,
  depth: Length,
  is_flat: Bool,
  foam: Thickness,
) -> Extent {
  tall = padded(height, foam)
  (long, short) = (padded(max(width, depth), foam), padded(min(width, depth), foam))
  if is_flat and short < tall {
    Extent { width: max(long, tall), depth: min(long, tall), height: short }
  } else {
    Extent { width: long, depth: short, height: tall }
  }
}

// The largest go first, so that each crate is sized by the first object in it. Ties go by the other
// measurements, and not by the order in which the objects were entered.
pub fn largest_first(pieces: [Piece]) -> List<Piece> {
  claim is_permutation(result, pieces)

  pieces.sorted_by(piece => {
    slot = piece.slot
    (-slot.width * slot.height, -slot.width, -slot.depth, -piece.weight.units)
  })
}

fn padded(length: Length, foam: Thickness) -> Int { length.units.ceil_div(10) + 2 * foam }
