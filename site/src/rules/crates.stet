// A crate holds a row of padded slots, one behind another, with one object in each.
import ./artworks { Artwork }
import ./pieces { Extent, Piece, longest_slot_cm, row_of }
import ./terms { Limits, Terms, most_places }

pub const wall_cm = 3
pub const skid_cm = 10
pub const timber_kg_per_square_metre = 9
pub const foam_kg_per_cubic_metre = 30

pub type Crate {
  pub readonly pieces: List<Piece>,
  pub readonly lender: Int,
  pub readonly inside: Extent,
}
  claim 1 <= @pieces.size <= most_places and @inside.has_sides_up_to(@pieces.size * longest_slot_cm)
  // Every object has a slot of its own, and the slots fit inside.
  claim @pieces.sum(piece => piece.slot.depth) == @inside.depth
  claim every piece in @pieces {
    piece.slot.width <= @inside.width and piece.slot.height <= @inside.height
  }
  // It's no larger than they need, so spare room is never what puts it over a limit.
  claim any piece in @pieces { piece.slot.width == @inside.width }
  claim any piece in @pieces { piece.slot.height == @inside.height }
  // A crate is packed at one institution, which may be paying for it.
  claim every piece in @pieces { piece.artwork.lender == @lender }

pub fn Crate.around(piece: Piece) -> Crate {
  claim result.pieces == [piece]
  claim every terms: Terms { result.is_well_shared(terms) }

  Crate { pieces: [piece], lender: piece.artwork.lender, inside: piece.slot }
}

// A crate that has these pieces in this order, whether or not that's a good way to share one.
pub fn Crate.holding(pieces: [Piece]) -> Crate {
  proved require 1 <= pieces.size <= most_places
  proved require every piece in pieces { piece.artwork.lender == pieces[0].artwork.lender }
  claim result.pieces == pieces

  inside = row_of(pieces.map(piece => piece.slot))

  // No slot is deeper than the longest, so the row of them is within the type's bound.
  proof sum_bounds(pieces, piece => piece.slot.depth, 1, longest_slot_cm)
  Crate { pieces, lender: pieces[0].artwork.lender, inside }
}

pub fn Crate.outside(self) -> Extent {
  // It has a wall on all six sides, and stands on skids.
  claim result.width == @inside.width + 2 * wall_cm and result.depth == @inside.depth + 2 * wall_cm
  claim result.height == @inside.height + 2 * wall_cm + skid_cm
  claim result.volume() == bulk(@inside)

  outside_of(@inside)
}

// Its weight when packed, in kilograms, rounded up.
pub fn Crate.weight(self) -> Int {
  claim result == kilograms(@inside, @pieces.sum(piece => piece.weight.units * 10))

  // The carrier is never told less than the objects alone weigh.
  claim result * 100 > @pieces.sum(piece => piece.weight.units)

  packed_weight(@inside, @contents_in_grams())
}

// What a crate with this inside weighs: the timber on its six faces, the foam that fills it, and
// objects of so many grams. It's added up in milligrams.
spec fn kilograms(inside: Extent, grams: Int) -> Int {
  opaque

  (width, depth) = (inside.width + 2 * wall_cm, inside.depth + 2 * wall_cm)
  height = inside.height + 2 * wall_cm + skid_cm
  timber = 2 * (width * depth + width * height + depth * height) * timber_kg_per_square_metre * 100
  foam = inside.width * inside.depth * inside.height * foam_kg_per_cubic_metre
  (timber + foam + grams * 1000).ceil_div(1_000_000)
}

// The cubic centimetres that a crate with this inside takes up.
spec fn bulk(inside: Extent) -> Int {
  opaque

  (inside.width + 2 * wall_cm) * (inside.depth + 2 * wall_cm)
    * (inside.height + 2 * wall_cm + skid_cm)
}

// Sharing this crate breaks no limit, and is no bulkier or heavier than a crate for each object.
pub spec fn Crate.is_well_shared(self, terms: Terms) -> Bool {
  weight = kilograms(@inside, @pieces.sum(piece => piece.weight.units * 10))
  @pieces.size <= terms.packing.most_in_a_crate
    and bulk(@inside) <= @pieces.sum(piece => bulk(piece.slot))
    and weight <= @pieces.sum(piece => kilograms(piece.slot, piece.weight.units * 10))
    and (@pieces.size == 1
      or (weight <= terms.limits.crate_weight and goes_through(terms.limits, @outside())))
}

pub spec fn are_well_shared(crates: [Crate], terms: Terms) -> Bool {
  every crate in crates { crate.is_well_shared(terms) }
}

fn Crate.contents_in_grams(self) -> Int { @pieces.sum(piece => piece.weight.units * 10) }

pub fn Crate.value(self) -> Int { @pieces.sum(piece => Int(piece.value)) }

fn outside_of(inside: Extent) -> Extent {
  Extent {
    width: inside.width + 2 * wall_cm,
    depth: inside.depth + 2 * wall_cm,
    height: inside.height + 2 * wall_cm + skid_cm,
  }
}

fn packed_weight(inside: Extent, contents_in_grams: Int) -> Int {
  claim result == kilograms(inside, contents_in_grams)

  timber = outside_of(inside).surface() * timber_kg_per_square_metre * 100
  foam = inside.volume() * foam_kg_per_cubic_metre
  (timber + foam + contents_in_grams * 1000).ceil_div(1_000_000)
}

// A crate may be turned on its base, but is never laid on its side.
pub fn goes_through(limits: Limits, outside: Extent) -> Bool {
  claim result
    == (outside.height <= limits.crate_height
      and ((outside.width <= limits.crate_length and outside.depth <= limits.crate_width)
        or (outside.depth <= limits.crate_length and outside.width <= limits.crate_width)))

  outside.height <= limits.crate_height
    and max(outside.width, outside.depth) <= max(limits.crate_length, limits.crate_width)
    and min(outside.width, outside.depth) <= min(limits.crate_length, limits.crate_width)
}

// Adds the pieces to the crates, in order.
pub fn pack(edit crates: List<Crate>, pieces: [Piece], terms: Terms) {
  claim have_gained(crates, old crates, pieces)
  claim if are_well_shared(old crates, terms) { are_well_shared(crates, terms) }

  for next in pieces { place(edit crates, next, terms) }
}

// Puts a piece in the first crate that it can share, or else in a new one.
fn place(edit crates: List<Crate>, piece: Piece, terms: Terms) {
  claim have_gained(crates, old crates, [piece])
  claim if are_well_shared(old crates, terms) { are_well_shared(crates, terms) }

  for at in 0..crates.size {
    crates[at] = crates[at].shared_with(piece, terms) else continue
    return
  }

  crates.push(Crate.around(piece))
}

pub spec fn holds(crates: [Crate], piece: Piece) -> Bool {
  any crate in crates { crate.pieces.has(piece) }
}

// The crates hold what they did before and these pieces, and nothing else.
pub spec fn have_gained(crates: [Crate], before: [Crate], pieces: [Piece]) -> Bool {
  (every piece: Piece {
    holds(crates, piece) == (holds(before, piece) or pieces.has(piece))
  })
    and (every artwork: Artwork {
      copies_in(crates, artwork)
        == copies_in(before, artwork) + pieces.count(piece => piece.artwork == artwork)
    })
    and (every set: Text {
      members_in(crates, set)
        == members_in(before, set) + pieces.count(piece => piece.artwork.set == set)
    })
}

// How many times these crates hold an object.
pub spec fn copies_in(crates: [Crate], artwork: Artwork) -> Int {
  claim result >= 0

  crates.sum(crate => crate.pieces.count(piece => piece.artwork == artwork))
}

// How many of a set's objects they hold.
pub spec fn members_in(crates: [Crate], set: Str) -> Int {
  claim result >= 0

  crates.sum(crate => crate.pieces.count(piece => piece.artwork.set == set))
}

pub spec fn value_of(crates: [Crate]) -> Int {
  crates.sum(crate => crate.pieces.sum(piece => Int(piece.value)))
}

// Returns the crate with the piece added, unless they can't share one.
fn Crate.shared_with(self, piece: Piece, terms: Terms) -> Crate? {
  claim if result is some(shared) { shared.pieces == @pieces + [piece] }
  claim if result is some(shared) and @is_well_shared(terms) { shared.is_well_shared(terms) }

  if @can_share(piece, terms) { @joined(piece) } else { none }
}

// Returns the crate with the piece added, even if that wastes room that a later piece might fill.
pub fn Crate.enlarged_for(self, piece: Piece, terms: Terms) -> Crate? {
  claim if result is some(larger) { larger.pieces == @pieces + [piece] }

  if piece.artwork.lender != @lender or @pieces.size >= terms.packing.most_in_a_crate {
    return none
  }

  @joined(piece)
}

// Judges a finished crate against a crate for each of its objects.
pub fn Crate.is_worth_sharing(self, terms: Terms) -> Bool {
  claim result == @is_well_shared(terms)

  var volume_apart = 0, weight_apart = 0
  for at, piece in @pieces {
    invariant volume_apart == @pieces[..at].sum(it => bulk(it.slot))
    invariant weight_apart == @pieces[..at].sum(it => kilograms(it.slot, it.weight.units * 10))

    alone = Crate.around(piece)
    volume_apart += alone.outside().volume()
    weight_apart += alone.weight()
  }

  weight = @weight()
  @pieces.size <= terms.packing.most_in_a_crate
    and @outside().volume() <= volume_apart
    and weight <= weight_apart
    and (@pieces.size == 1
      or (weight <= terms.limits.crate_weight and goes_through(terms.limits, @outside())))
}

fn Crate.joined(self, piece: Piece) -> Crate {
  proved require piece.artwork.lender == @lender and @pieces.size < most_places
  claim result.pieces == @pieces + [piece]

  Crate { pieces: @pieces + [piece], lender: @lender, inside: @inside_with(piece) }
}

fn Crate.inside_with(self, piece: Piece) -> Extent {
  Extent {
    width: max(@inside.width, piece.slot.width),
    depth: @inside.depth + piece.slot.depth,
    height: max(@inside.height, piece.slot.height),
  }
}

// A shared crate has to be no bulkier and no heavier than the two that it replaces, so sharing is
// never the reason that a shipment is over a limit.
fn Crate.can_share(self, piece: Piece, terms: Terms) -> Bool {
  claim if result {
    piece.artwork.lender == @lender and @pieces.size < terms.packing.most_in_a_crate
  }

  claim if result {
    bulk(@inside_with(piece)) <= bulk(@inside) + bulk(piece.slot)
  }

  spec held = @pieces.sum(it => it.weight.units * 10)
  spec both = kilograms(@inside_with(piece), held + piece.weight.units * 10)
  claim if result {
    both <= kilograms(@inside, held) + kilograms(piece.slot, piece.weight.units * 10)
  }

  claim if result {
    both <= terms.limits.crate_weight
      and goes_through(terms.limits, outside_of(@inside_with(piece)))
  }

  if piece.artwork.lender != @lender or @pieces.size >= terms.packing.most_in_a_crate {
    return false
  }

  inside = @inside_with(piece)
  grams = piece.weight.units * 10
  weight = packed_weight(inside, @contents_in_grams() + grams)
  outside_of(inside).volume() <= @outside().volume() + outside_of(piece.slot).volume()
    and weight <= @weight() + packed_weight(piece.slot, grams)
    and weight <= terms.limits.crate_weight
    and goes_through(terms.limits, outside_of(inside))
}

pub proof fn no_members(crates: [Crate], set: Str) {
  require every artwork: Artwork {
    if artwork.set == set { copies_in(crates, artwork) == 0 }
  }

  claim members_in(crates, set) == 0

  prove every crate in crates {
    every piece in crate.pieces { copies_in(crates, piece.artwork) > 0 }
  }
}
