// Builds a booked shipment from the project as it stands, or says what's in the way.
import time { Date }
import ./artworks { Artwork, Gap }
import ./bookings { BookedCrate, Booking, Packed }
import ./breaches { Overload, overload }
import ./crates { Crate }
import ./pieces { Piece }
import ./project { Project }
import ./shipments { Shipment }

// The details that a booked object can't change.
pub table Fixed | label: Str {
  measurements  | "measurements"
  weight        | "weight"
  material      | "material"
  lender        | "institution or city"
}

pub type Clash = removed | cleared(Gap) | changed(Fixed) | released_later

// `resized` has a crate as it would be, once objects in it were laid flat or stood up.
pub type Cause = object(id: Int, clash: Clash) | resized(Crate) | over(Overload)

pub data Obstacle { booking: Booking, cause: Cause }

// Returns all that stops the project's bookings from being kept. It's empty if nothing does.
pub fn obstacles_in(project: Project) -> List<Obstacle> {
  var found = List<Obstacle>()
  for booking in project.bookings {
    for cause in causes_against(booking, project) { found.push(Obstacle { booking, cause }) }
  }

  found
}

// The limits can only be judged once every crate is as it was booked.
fn causes_against(booking: Booking, project: Project) -> List<Cause> {
  causes = booking.crates.flat_map(crate => causes_in(crate, booking.day, project))
  if not causes.is_empty() { return causes }
  _ = shipment_for(booking, project) catch found { return [:over(found)] }
  []
}

fn causes_in(booked: BookedCrate, day: Date, project: Project) -> List<Cause> {
  objects = booked.objects.map(packed => (packed, project.artwork(packed.id)))
  clashes = objects.filter_map(((packed, found)) => {
    artwork = found else return Cause.object(packed.id, :removed)
    Cause.object(packed.id, try clash_between(artwork, packed, booked.lender, day))
  })

  if not clashes.is_empty() { return clashes }

  // Its objects are as they were measured, so only another way up could change its size.
  if objects.all(((packed, found)) => found?.details.is_flat == packed.was_flat) { return [] }
  now = sized_afresh(booked, day, project)
  if now.inside == booked.inside() { [] } else { [:resized(now)] }
}

// The objects that are to blame for a resized crate, since their slots aren't as they were before.
pub fn turned_in(crate: Crate, before: Project) -> List<Artwork> {
  turned = crate.pieces.filter(piece => {
    was = before.artwork(piece.artwork.id) else panic("it was there before the change")
    Piece.in_foam(was, piece.city, piece.foam)?.slot != piece.slot
  })

  turned.map(piece => piece.artwork)
}

fn clash_between(artwork: Artwork, packed: Packed, lender: Int, day: Date) -> Clash? {
  now = artwork.details
  if now.gaps().first() is some(gap) { return :cleared(gap) }
  if (now.height, now.width, now.depth) != (packed.height, packed.width, packed.depth) {
    return :changed(:measurements)
  }

  if now.weight != packed.weight { return :changed(:weight) }
  if now.material != packed.material { return :changed(:material) }
  if artwork.lender != lender { return :changed(:lender) }
  if now.release is some(release) and release > day { return :released_later }
  none
}

// The objects are as they are today, so a new title or value shows. None may clash with the
// booking.
pub fn shipment_for(booking: Booking, project: Project) -> Shipment fails Overload {
  claim if succeeds { result.booking == booking and result.terms == project.terms }
  claim if succeeds {
    every crate in result.crates {
      every piece in crate.pieces { project.has_in_its_city(piece) }
    }
  }

  crates = booking.crates.map(crate => crate_for(crate, booking.day, project))
  if overload(crates, booking.city, project.terms.limits) is some(found) { fail found }
  Shipment.booked(crates, booking, project.terms)
}

fn crate_for(booked: BookedCrate, day: Date, project: Project) -> Crate {
  claim booked.describes(result)
  claim every piece in result.pieces { project.has_in_its_city(piece) and piece.release <= day }

  crate = sized_afresh(booked, day, project)
  if booked.inside() != crate.inside { panic("a change that resizes a booked crate is refused") }
  crate
}

fn sized_afresh(booked: BookedCrate, day: Date, project: Project) -> Crate {
  Crate.holding(booked.objects.map(packed => piece_for(packed, booked.lender, day, project)))
}

fn piece_for(packed: Packed, lender: Int, day: Date, project: Project) -> Piece {
  claim packed.describes(result) and result.artwork.lender == lender
  claim project.has_in_its_city(result) and result.release <= day

  artwork = project.artwork(packed.id) else panic("a booked object can't be removed")
  if clash_between(artwork, packed, lender, day) is not none {
    panic("a change that clashes with a booking is refused")
  }

  Piece.in_foam(artwork, project.city_of(artwork), packed.foam) else panic("it has every detail")
}
