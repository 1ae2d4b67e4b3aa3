// Objects for tests to start from.
import time
import ./artworks { Details }
import ./pieces { Piece }
import ./project { Entry, Project }
import ./units { Day, Length, Name, Value, Weight }

pub fn day(text: Str) -> Day {
  Day.of(time.Date.parse(text) else panic("not a date")) else panic("out of range")
}

// A brass plaque of 40 × 30 × 10 cm and 10 kg, at the Mill Museum in Leeds.
pub fn plaque(
  title: Name,
  value: Value? = 100_000,
  release: Str = "2027-03-01",
  set: Str = "",
  institution: Name = "Mill Museum",
  city: Name = "Leeds",
) -> Entry {
  details = Details {
    title,
    form: :plaque,
    height: 40,
    width: 30,
    depth: 10,
    weight: 10,
    value,
    release: day(release),
  }

  Entry { details, institution, city, set }
}

pub fn project_of(entries: [Entry]) -> Project {
  var made = project.empty()
  for entry in entries { made.add(entry) }
  made
}

pub fn sized(take entry: Entry, height: Length, width: Length, depth: Length) -> Entry {
  Entry { ..entry, details: Details { ..entry.details, height, width, depth } }
}

pub fn weighing(take entry: Entry, weight: Weight) -> Entry {
  Entry { ..entry, details: Details { ..entry.details, weight } }
}

pub fn pieces_of(entries: [Entry]) -> List<Piece> {
  made = project_of(entries)
  made.artworks.map(artwork => {
    city = made.lender(artwork.lender)?.city else panic("it has a lender")
    Piece.from(artwork, city, made.terms.packing.padding) else panic("it has every detail")
  })
}
