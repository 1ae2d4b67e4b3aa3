// What's saved of a shipment that has been booked.
import json { Json }
import time { Date }
import ./crates { Crate }
import ./lenders { Cost }
import ./pieces { Extent, Piece, row_of, slot_for }
import ./terms { Material, Thickness, most_places }
import ./units { Length, Quote, Weight }

// A booked object, with all that its crate was sized from. Its other details may still change.
pub data Packed is Json {
  id: Int,
  material: Material,
  height: Length?,
  width: Length?,
  depth: Length?,
  weight: Weight,
  foam: Thickness,
  // It may be laid flat or stood up later, so long as that leaves its crate the same size.
  was_flat: Bool = false,
}

pub fn Packed.of(piece: Piece) -> Packed {
  details = piece.artwork.details
  Packed {
    id: piece.artwork.id,
    material: details.material,
    height: details.height,
    width: details.width,
    depth: details.depth,
    weight: piece.weight,
    foam: piece.foam,
    was_flat: details.is_flat,
  }
}

// It's this object, as it was measured and padded, whichever way up it now travels.
pub spec fn Packed.describes(self, piece: Piece) -> Bool {
  self == Packed { ..Packed.of(piece), was_flat: @was_flat }
}

fn Packed.slot(self) -> Extent? {
  slot_for(try @height, try @width, try @depth, @was_flat, @foam)
}

pub data BookedCrate is Json { lender: Int, objects: List<Packed> }
  where 1 <= objects.size <= most_places

pub fn BookedCrate.of(crate: Crate) -> BookedCrate {
  claim result.describes(crate)

  BookedCrate { lender: crate.lender, objects: crate.pieces.map(piece => Packed.of(piece)) }
}

// Its inside as it was booked. That's none if a measurement is missing, as in a damaged file.
pub fn BookedCrate.inside(self) -> Extent? {
  claim if result is some(inside) { @was_sized(inside) }

  if @objects.any(packed => packed.slot() is none) { return none }
  row_of(@objects.map(packed => packed.slot() else panic("it has been measured")))
}

// That's just the room that its slots took when it was booked.
spec fn BookedCrate.was_sized(self, inside: Extent) -> Bool {
  (every packed in @objects {
    packed.slot() is some(slot) and slot.width <= inside.width and slot.height <= inside.height
  })
    and (any packed in @objects { packed.slot()?.width == inside.width })
    and (any packed in @objects { packed.slot()?.height == inside.height })
    and @objects.sum(packed => packed.slot()?.depth else 0) == inside.depth
}

// The crate is the size that was booked, and holds just these objects, in this order.
pub spec fn BookedCrate.describes(self, crate: Crate) -> Bool {
  @lender == crate.lender
    and @was_sized(crate.inside)
    and @objects.size == crate.pieces.size
    and every at, piece in crate.pieces { @objects[at].describes(piece) }
}

pub spec fn are_as_booked(crates: [Crate], booked: [BookedCrate]) -> Bool {
  opaque

  crates.size == booked.size and every at, crate in crates { booked[at].describes(crate) }
}

// So a booking settles its crates' sizes and weights, whatever else has changed since it was made.
pub proof fn settles_size(booked: BookedCrate, then: Crate, now: Crate) {
  require booked.describes(then) and booked.describes(now)
  claim now.outside() == then.outside() and now.weight() == then.weight()

  prove every at, piece in now.pieces { piece.weight == then.pieces[at].weight }
}

// The agent's prices for one shipment. A cost that has none is estimated at today's rates.
pub data Quotes is Json {
  crates: Quote? = none,
  freight: Quote? = none,
  couriers: Quote? = none,
  insurance: Quote? = none,
  permits: Quote? = none,
  handling: Quote? = none,
}

pub fn Quotes.of_cost(self, cost: Cost) -> Quote? {
  match cost {
    :crates => @crates
    :freight => @freight
    :couriers => @couriers
    :insurance => @insurance
    :permits => @permits
    :handling => @handling
  }
}

// A booking is known by its city and its number, as "Leeds 2" is.
pub data Booking is Json {
  city: Int,
  number: Int,
  day: Date,
  crates: List<BookedCrate>,
  quotes: Quotes = Quotes {},
} where number >= 1 and not crates.is_empty()

pub fn Booking.objects(self) -> List<Packed> { @crates.flat_map(crate => crate.objects) }

pub fn Booking.has_object(self, id: Int) -> Bool {
  @crates.any(crate => crate.objects.any(packed => packed.id == id))
}

pub spec fn Booking.has_only(self, ids: Set<Int>) -> Bool {
  every crate in @crates {
    every packed in crate.objects { ids.has(packed.id) }
  }
}

pub fn Booking.is_at(self, city: Int, number: Int) -> Bool { @city == city and @number == number }

// The same booking, once its objects have been given these ids in place of their old ones.
pub fn Booking.with_ids(self, new_ids: Map<Int, Int>) -> Booking {
  crates = @crates.map(crate => BookedCrate {
    ..crate,
    objects: crate.objects.map(it => Packed { ..it, id: new_ids.get(it.id) else it.id }),
  })

  Booking { ..self, crates }
}
