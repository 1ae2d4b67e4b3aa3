// What an object is known by, and when two objects may really be one.
import unicode
import ./artworks { Artwork }
import ./project { Entry, Project }

// An object is known by its institution and its number, or by its title if it has no number.
pub type Identity = List<Text>

pub fn identity(entry: Entry) -> Identity {
  number = entry.details.number
  title = if number.is_empty() { "{entry.details.title}" } else { "" }
  [
    unicode.name_key(entry.city),
    unicode.name_key(entry.institution),
    unicode.name_key(number),
    unicode.name_key(title),
  ]
}

// Whether more than one object has this one's city, institution and number.
pub fn is_number_repeated(entered: Project, entry: Entry) -> Bool {
  if unicode.trim(entry.details.number).is_empty() { return false }
  wanted = identity(entry)
  entered.artworks.count(artwork => identity(entered.entry(artwork)) == wanted) > 1
}

// The positions of the objects that have an earlier one's institution and title, where either has
// no number. Many objects are called just "Plaque", so these are only pointed out.
pub fn possible_repeats(artworks: [Artwork]) -> Set<Int> {
  var titles = Set<(Int, Text)>(), unnumbered = Set<(Int, Text)>(), found = Set<Int>()
  for at, artwork in artworks {
    title = (artwork.lender, unicode.name_key(artwork.details.title))
    has_number = not artwork.details.number.is_empty()
    if unnumbered.has(title) or (titles.has(title) and not has_number) { found.add(at) }
    if not has_number { unnumbered.add(title) }
    titles.add(title)
  }

  found
}
