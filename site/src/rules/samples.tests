// Objects for tests to start from.
import random
import time
import ./arrangements { Arrangement, arrange }
import ./artworks { Details }
import ./bookings { Quotes }
import ./budget { Consignment, budget_for }
import ./pieces { Piece }
import ./plan { make }
import ./project { Entry, Project }
import ./units { Day, Hundredths, Length, Name, Tenths, Value, Weight }

pub fn day(text: Str) -> Day {
  Day.of(time.Date.parse(text) else panic("not a date")) else panic("out of range")
}

// A brass plaque of 40 × 30 × 10 cm and 10 kg, at the Mill Museum in Leeds.
pub fn plaque(
  title: Name,
  value: Value? = 100_000,
  release: Str = "2027-03-01",
  set: Str = "",
  institution: Name = "Mill Museum",
  city: Name = "Leeds",
) -> Entry {
  details = Details {
    title,
    form: :plaque,
    height: 40,
    width: 30,
    depth: 10,
    weight: 10,
    value,
    release: day(release),
  }

  Entry { details, institution, city, set }
}

pub fn project_of(entries: [Entry]) -> Project {
  var made = project.empty()
  for entry in entries { made.add(entry) }
  made
}

pub fn sized(take entry: Entry, height: Length, width: Length, depth: Length) -> Entry {
  Entry { ..entry, details: Details { ..entry.details, height, width, depth } }
}

pub fn weighing(take entry: Entry, weight: Weight) -> Entry {
  Entry { ..entry, details: Details { ..entry.details, weight } }
}

pub fn lying_flat(take entry: Entry) -> Entry {
  Entry { ..entry, details: Details { ..entry.details, is_flat: true } }
}

pub fn pieces_of(entries: [Entry]) -> List<Piece> {
  made = project_of(entries)
  made.artworks.map(artwork => {
    city = made.lender(artwork.lender)?.city else panic("it has a lender")
    Piece.from(artwork, city, made.terms.packing.padding) else panic("it has every detail")
  })
}

// Objects of many sizes, which are alike enough that some pairs can share a crate and some can't.
pub fn assorted_set(size: Size, edit rng: random.Rng) -> List<Entry> {
  var entries = List<Entry>()
  for at in 0..size {
    height = Length.of(Tenths.units(300 + rng.below(300))) else panic("it's in range")
    width = Length.of(Tenths.units(250 + rng.below(100))) else panic("it's in range")
    depth = Length.of(Tenths.units(40 + rng.below(120))) else panic("it's in range")
    weight = Weight.of(Hundredths.units(100 + rng.below(2000))) else panic("it's in range")
    value = Value.of(100_000 + rng.below(3)) else panic("it's in range")
    entry = plaque("{at}.", value: value, set: "Set")
    entries.push(weighing(sized(entry, height, width, depth), weight))
  }

  entries
}

pub fn consignments_of(entered: Project) -> List<Consignment> {
  budget_for(entered, make(entered)).consignments()
}

pub fn consignment_named(entered: Project, name: Str) -> Consignment {
  consignments_of(entered).first_where(it => it.name == name) else panic("no such shipment")
}

// Books the shipment that has this name, such as "Leeds 1".
pub fn booked(take entered: Project, name: Str, on: Str, quotes: Quotes = Quotes {}) -> Project {
  var made = entered
  arrange(edit made, consignment_named(made, name), Arrangement { day: day(on), quotes }) catch _ {
    panic("it can be booked")
  }

  made
}
