// Books a shipment, or changes its booking, from a form that may have been open for some time.
import time { Date }
import ./bookings { BookedCrate, Booking, Quotes, are_as_booked }
import ./budget { Budget, Consignment, budget_for }
import ./pieces { Piece }
import ./plan { make }
import ./project { Project }
import ./shipments { Shipment }

// What the form asks for.
pub data Arrangement { day: Date, quotes: Quotes = Quotes {} }

// How a shipment can have changed. A new title or new rates leave it the same shipment.
pub table Difference | label: Str {
  gone               | "there's no longer a shipment of that name"
  booked             | "it has been booked"
  rebooked           | "its booking has been changed or cancelled"
  objects            | "it has other objects"
  value              | "its insured value is different"
  crates             | "its crates are different"
  day                | "it's planned for another day"
}

pub type BookingRefusal = changed(Difference) | too_early(last_released: Piece)

pub fn Arrangement.of(shipment: Shipment) -> Arrangement {
  Arrangement { day: shipment.leaves, quotes: shipment.quotes() }
}

// The shipment that now has this one's city and number.
pub fn namesake(opened: Consignment, budget: Budget) -> Consignment? {
  city = try budget.cities.first_where(it => it.city.id == opened.shipment.city)
  city.consignments.first_where(it => it.number == opened.number)
}

// `opened` is the shipment as it was when the form opened.
pub fn arrange(edit project: Project, opened: Consignment, wanted: Arrangement)
    fails BookingRefusal {
  claim if fails { project == old project }

  // What's booked is the shipment that the form showed, and every other booking stays.
  claim if succeeds { project.bookings.has(booking_for(opened, wanted)) }
  claim every other in (old project).bookings {
    other.is_at(opened.shipment.city, opened.number) or project.bookings.has(other)
  }

  now = namesake(opened, budget_for(project, make(project))) else fail BookingRefusal.changed(:gone)
  if difference(opened.shipment, now.shipment) is some(found) { fail BookingRefusal.changed(found) }
  last = now.shipment.pieces().max_by(piece => piece.release) else panic("it has an object")
  if wanted.day < last.release { fail BookingRefusal.too_early(last) }
  project.book(booking_for(opened, wanted))
}

pub fn booking_for(consignment: Consignment, wanted: Arrangement) -> Booking {
  claim are_as_booked(consignment.shipment.crates, result.crates)
  claim result.is_at(consignment.shipment.city, consignment.number)
  claim result.day == wanted.day and result.quotes == wanted.quotes

  shipment = consignment.shipment
  Booking {
    city: shipment.city,
    number: consignment.number,
    day: wanted.day,
    crates: packed(shipment),
    quotes: wanted.quotes,
  }
}

fn packed(shipment: Shipment) -> List<BookedCrate> {
  shipment.crates.map(crate => BookedCrate.of(crate))
}

pub fn difference(was: Shipment, now: Shipment) -> Difference? {
  if was.booking != now.booking {
    return if was.booking is none { :booked } else { :rebooked }
  }

  if ids_in(was) != ids_in(now) { return :objects }
  if was.value != now.value { return :value }
  if packed(was) != packed(now) { return :crates }
  if was.leaves != now.leaves { return :day }
  none
}

fn ids_in(shipment: Shipment) -> List<Int> { shipment.pieces().map(it => it.artwork.id).sorted() }
