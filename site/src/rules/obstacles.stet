// Builds a booked shipment from the project as it stands, or says what's in the way.
import time { Date }
import ./artworks { Artwork, Gap }
import ./bookings { BookedCrate, Booking, Packed }
import ./breaches { Overload, overload }
import ./crates { Crate }
import ./pieces { Piece }
import ./project { Project }
import ./shipments { Shipment }

// The details that a booked object can't change.
pub table Fixed | label: Str {
  measurements  | "measurements"
  weight        | "weight"
  material      | "material"
  lender        | "institution or city"
}

pub type Clash = removed | cleared(Gap) | changed(Fixed) | released_later

// `resized` has a crate as it would be, once objects in it were laid flat or stood up.
pub type Cause = object(id: Int, clash: Clash) | resized(Crate) | over(Overload)

pub data Obstacle { booking: Booking, cause: Cause }

// Returns all that stops the project's bookings from being kept. It's empty if nothing does.
pub fn obstacles_in(project: Project) -> List<Obstacle> {
  var found = List<Obstacle>()
  for booking in project.bookings {
    for cause in causes_against(booking, project) { found.push(Obstacle { booking, cause }) }
  }

  found
}

fn causes_against(booking: Booking, project: Project) -> List<Cause> {
  var causes = List<Cause>()
  for crate in booking.crates {
    earlier_causes = causes.size
    var is_any_turned = false
    for packed in crate.objects {
      artwork = project.artwork(packed.id) else {
        causes.push(:object(packed.id, :removed))
        continue
      }

      if artwork.details.is_flat != packed.was_flat { is_any_turned = true }
      clash = clash_between(artwork, packed, crate.lender, booking.day) else continue
      causes.push(:object(packed.id, clash))
    }

    if is_any_turned and causes.size == earlier_causes {
      now = sized_afresh(crate, booking.day, project)
      if crate.inside() != now.inside { causes.push(:resized(now)) }
    }
  }

  if causes.is_empty() {
    _ = shipment_for(booking, project) catch found { return [:over(found)] }
  }

  causes
}

// The objects that are to blame for a resized crate, since their slots aren't as they were before.
pub fn turned_in(crate: Crate, before: Project) -> List<Artwork> {
  turned = crate.pieces.filter(piece => {
    was = before.artwork(piece.artwork.id) else panic("it was there before the change")
    Piece.in_foam(was, piece.city, piece.padding)?.slot != piece.slot
  })

  turned.map(piece => piece.artwork)
}

fn clash_between(artwork: Artwork, packed: Packed, lender: Int, day: Date) -> Clash? {
  now = artwork.details
  if now.gaps().first() is some(gap) { return :cleared(gap) }
  if (now.height, now.width, now.depth) != (packed.height, packed.width, packed.depth) {
    return :changed(:measurements)
  }

  if now.weight != packed.weight { return :changed(:weight) }
  if now.material != packed.material { return :changed(:material) }
  if artwork.lender != lender { return :changed(:lender) }
  if now.release is some(release) and release > day { return :released_later }
  none
}

// The objects are as they are today, so a new title or value shows. None may clash with the
// booking.
pub fn shipment_for(booking: Booking, project: Project) -> Shipment fails Overload {
  claim if succeeds { result.booking == booking and result.terms == project.terms }
  claim if succeeds {
    every crate in result.crates {
      every piece in crate.pieces { project.has_in_its_city(piece) }
    }
  }

  crates = booking.crates.map(crate => crate_for(crate, booking.day, project))
  if overload(crates, booking.city, project.terms.limits) is some(found) { fail found }
  Shipment.booked(crates, booking, project.terms)
}

fn crate_for(booked: BookedCrate, day: Date, project: Project) -> Crate {
  claim booked.describes(result)
  claim every piece in result.pieces { project.has_in_its_city(piece) and piece.release <= day }

  crate = sized_afresh(booked, day, project)
  if booked.inside() != crate.inside { panic("a change that resizes a booked crate is refused") }
  crate
}

fn sized_afresh(booked: BookedCrate, day: Date, project: Project) -> Crate {
  Crate.holding(booked.objects.map(packed => piece_for(packed, booked.lender, day, project)))
}

fn piece_for(packed: Packed, lender: Int, day: Date, project: Project) -> Piece {
  claim packed.describes(result) and result.artwork.lender == lender
  claim project.has_in_its_city(result) and result.release <= day

  artwork = project.artwork(packed.id) else panic("a booked object can't be removed")
  if clash_between(artwork, packed, lender, day) is not none {
    panic("a change that clashes with a booking is refused")
  }

  Piece.in_foam(artwork, project.city_of(artwork), packed.foam) else panic("it has every detail")
}
