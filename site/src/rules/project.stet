// Everything that the team has entered. The plan and the budget are worked out from this alone.
import json { Json }
import random
import unicode
import ./artworks { Artwork, Details }
import ./bookings { Booking }
import ./lenders { City, Lender }
import ./obstacles { obstacles_in }
import ./pieces { Piece }
import ./terms { Terms }
import ./units { Name }

const id_limit = 1 << 50

pub type Project {
  pub title: Text = "",
  pub terms: Terms = Terms {},
  pub readonly cities: List<City> = [],
  pub readonly lenders: List<Lender> = [],
  pub readonly artworks: List<Artwork>,
  pub readonly bookings: List<Booking> = [],
}
  // No id is used twice, every institution is in one of the cities, and every object is at one of
  // the institutions.
  // allow(slow-guard): testing this adds about 3 ms to reading a budget of 1,000 objects.
  claim are_distinct(@cities.map(city => city.id))
    and are_distinct(@lenders.map(lender => lender.id))
    and are_distinct(@artworks.map(artwork => artwork.id))
    and (every lender in @lenders { @cities.any(city => city.id == lender.city) })
    and (every artwork in @artworks { @lenders.any(lender => lender.id == artwork.lender) })
  // Only booking and cancelling change the bookings.
  claim every method except [book, cancel] { @bookings == old @bookings }

pub spec fn are_distinct(ids: [Int]) -> Bool {
  every later in 0..ids.size {
    every earlier in 0..later { ids[earlier] != ids[later] }
  }
}

pub Project is Json

// An object as a form or a spreadsheet gives it, with names in place of ids.
pub data Entry { details: Details, institution: Name, city: Name, set: Text = "" }

pub fn empty() -> Project { Project { artworks: [] } }

pub fn is_same_name(a: Str, b: Str) -> Bool { unicode.name_key(a) == unicode.name_key(b) }

pub fn Project.city(self, id: Int) -> read City? { @cities.first_where(city => city.id == id) }

pub fn Project.lender(self, id: Int) -> read Lender? {
  @lenders.first_where(lender => lender.id == id)
}

pub fn Project.artwork(self, id: Int) -> read Artwork? {
  @artworks.first_where(artwork => artwork.id == id)
}

pub fn Project.city_name(self, id: Int) -> Text { @city(id)?.name else panic("no such city") }

pub fn Project.booking_name(self, booking: Booking) -> Text {
  "{@city_name(booking.city)} {booking.number}"
}

// The booking that has the object with this id, if any has.
pub fn Project.booking_of(self, id: Int) -> read Booking? {
  @bookings.first_where(booking => booking.has_object(id))
}

pub fn Project.lender_name(self, id: Int) -> Text {
  @lender(id)?.name else panic("no such institution")
}

pub fn Project.city_of(self, artwork: Artwork) -> Int {
  claim @lenders.any(lender => lender.id == artwork.lender and lender.city == result)

  @lender(artwork.lender)?.city else panic("no such institution")
}

// It's one of the objects, in its institution's city.
pub spec fn Project.has_in_its_city(self, piece: Piece) -> Bool {
  @artworks.has(piece.artwork)
    and @lenders.any(lender => lender.id == piece.artwork.lender and lender.city == piece.city)
}

// That, and it has the foam that the terms give its material.
pub spec fn Project.has_piece(self, piece: Piece) -> Bool {
  @has_in_its_city(piece)
    and piece.foam == @terms.packing.padding.around(piece.artwork.details.material)
}

// It has some of the other's objects, at the same institutions and on the same terms.
pub spec fn Project.is_part_of(self, whole: Project) -> Bool {
  @terms == whole.terms
    and @lenders == whole.lenders
    and every artwork in @artworks { whole.artworks.has(artwork) }
}

pub proof fn listed_once(project: Project) {
  claim every artwork: Artwork { project.artworks.count(other => other == artwork) <= 1 }
}

pub fn Project.set_names(self) -> Set<Text> { Set.of(@artworks.filter_map(artwork => artwork.set)) }

pub fn Project.entry(self, artwork: Artwork) -> Entry {
  lender = @lender(artwork.lender) else panic("no such institution")
  city = @city(lender.city) else panic("no such city")
  set = artwork.set else ""
  Entry { details: artwork.details, institution: lender.name, city: city.name, set }
}

// Adds an object, and its institution and its city if they're new.
pub fn Project.add(edit self, entry: Entry) {
  artwork = @artwork_from(entry, next_id(@artworks.map(other => other.id)))
  @artworks.push(artwork)
}

// If the object has been removed meanwhile, as by another tab, this brings it back.
pub fn Project.update(edit self, id: Int, entry: Entry) {
  at = @artworks.find_where(artwork => artwork.id == id) else return @add(entry)
  artwork = @artwork_from(entry, id)
  @artworks[at] = artwork
}

pub fn Project.remove(edit self, ids: [Int]) { @keep_only(artwork => not ids.has(artwork.id)) }

pub fn Project.keep_only(edit self, is_kept: fn(Artwork) -> Bool) { @artworks.retain(is_kept) }

// Takes out one object, which has to be there.
pub fn Project.take_out(edit self, artwork: Artwork) {
  claim @terms == old @terms and @lenders == old @lenders
  claim every it: Artwork {
    @artworks.count(other => other == it) + Int(it == artwork)
      == (old @artworks).count(other => other == it)
  }

  at = @artworks.find(artwork) else panic("no object is booked twice")
  _ = @artworks.remove(at)
}

// This takes the place of any booking that has its city and number.
pub fn Project.book(edit self, booking: Booking) {
  claim @bookings.has(booking)
  claim every other in old @bookings {
    other.is_at(booking.city, booking.number) or @bookings.has(other)
  }

  if @bookings.find_where(it => it.is_at(booking.city, booking.number)) is some(at) {
    @bookings[at] = booking
  } else {
    @bookings.push(booking)
  }
}

pub fn Project.cancel(edit self, booking: Booking) {
  claim every other: Booking {
    @bookings.has(other) == (other != booking and (old @bookings).has(other))
  }

  @bookings.retain(other => other != booking)
}

// Draws an id at random for each object, apart from those whose ids are to be kept. There are so
// many to draw from that no other object will have had it, in any tab or any earlier budget.
pub fn Project.with_new_ids(self, seed: Int, kept: Set<Int> = Set()) -> Project {
  claim are_renumbered(result.artworks, @artworks, kept)

  // A booking is left just as it is if its objects keep their ids.
  claim result.bookings.size == @bookings.size and every at, booking in @bookings {
    if booking.has_only(kept) { result.bookings[at] == booking }
  }

  var rng = random.new(seed), taken = copy kept, artworks = List<Artwork>()
  var new_ids = Map<Int, Int>()
  for at, artwork in @artworks {
    invariant are_renumbered(artworks, @artworks[..at], kept)
    invariant are_distinct(artworks.map(it => it.id))
    invariant every id in kept { not new_ids.has(id) }
    invariant (every id in kept { taken.has(id) }) and every it in artworks { taken.has(it.id) }

    var id = artwork.id
    if not kept.has(id) {
      loop {
        id = 1 + rng.below(id_limit / 2)
        if not taken.has(id) { break }
      }

      taken.add(id)
      new_ids[artwork.id] = id
    }

    artworks.push(Artwork { ..artwork, id })
  }

  Project { ..self, artworks, bookings: @bookings.map(booking => booking.with_ids(new_ids)) }
}

// Nothing has changed but the ids. Those that were to be kept are, and no other object has one.
spec fn are_renumbered(after: [Artwork], before: [Artwork], kept: Set<Int>) -> Bool {
  after.size == before.size and every at, was in before {
    id = after[at].id
    after[at] == Artwork { ..was, id }
      and if kept.has(was.id) { id == was.id } else { is_id(id) and not kept.has(id) }
  }
}

// Puts the objects in the set that has this name, or in none if it's blank.
pub fn Project.mark_together(edit self, ids: [Int], name: Str) {
  set = @set_named(name)
  for edit artwork in @artworks {
    if ids.has(artwork.id) { artwork.set = set }
  }
}

// The sets that would lose some of their objects, but not all, if these were marked together.
pub fn Project.sets_broken_by(self, ids: [Int], name: Str) -> Set<Text> {
  joining = @set_named(name)
  left = Set.of(@artworks.filter(it => not ids.has(it.id)).filter_map(it => it.set))
  leaving = @artworks.filter(it => ids.has(it.id) and it.set != joining).filter_map(it => it.set)
  Set.of(leaving.filter(set => left.has(set)))
}

// The city keeps its id, since its institutions refer to it by that.
pub fn Project.change_city(edit self, id: Int, make_change: fn(edit City)) {
  at = @cities.find_where(city => city.id == id) else return
  var changed = copy @cities[at]
  make_change(edit changed)
  @cities[at] = City { ..changed, id }
}

// The institution keeps its id and its city.
pub fn Project.change_lender(edit self, id: Int, make_change: fn(edit Lender)) {
  at = @lenders.find_where(lender => lender.id == id) else return
  var changed = copy @lenders[at]
  make_change(edit changed)
  @lenders[at] = Lender { ..changed, id, city: @lenders[at].city }
}

// An institution that still has objects stays. A city goes with its last institution.
pub fn Project.remove_lender(edit self, id: Int) {
  if @artworks.any(artwork => artwork.lender == id) { return }
  @lenders.retain(lender => lender.id != id)
  in_use = Set.of(@lenders.map(lender => lender.city))
  @cities.retain(city => in_use.has(city.id))
}

fn Project.artwork_from(edit self, entry: Entry, id: Int) -> Artwork {
  city = @city_named(entry.city)
  lender = @lender_named(entry.institution, city)
  (title, number) = (tidy(entry.details.title), unicode.trim(entry.details.number))
  Artwork {
    id,
    lender,
    set: @set_named(entry.set),
    details: Details { ..entry.details, title, number },
  }
}

fn Project.city_named(edit self, name: Name) -> Int {
  if @cities.first_where(city => is_same_name(city.name, name)) is some(city) { return city.id }
  id = next_id(@cities.map(city => city.id))
  @cities.push(City { id, name: tidy(name) })
  id
}

fn Project.lender_named(edit self, name: Name, city: Int) -> Int {
  proved require @cities.any(it => it.id == city)

  known = @lenders.first_where(lender => lender.city == city and is_same_name(lender.name, name))
  if known is some(lender) { return lender.id }
  id = next_id(@lenders.map(lender => lender.id))
  @lenders.push(Lender { id, name: tidy(name), city })
  id
}

// A set keeps its first spelling, so that a stray capital doesn't part its objects.
fn Project.set_named(self, typed: Str) -> Text? {
  name = unicode.trim(typed)
  if name.is_empty() { return none }
  for known in @set_names() {
    if is_same_name(known, name) { return known }
  }

  name
}

pub fn tidy(name: Name) -> Name { Name.of(unicode.trim(name)) else name }

fn next_id(ids: [Int]) -> Int { (ids.max() else 0) + 1 }

// Reads a saved project. It's none if the text isn't one, or if its parts don't match up.
// Decoding tests the claims on Project.
pub fn from_json(text: Str) -> Project? {
  project = try json.try_decode<Project>(text)
  names = Set.of(project.cities.map(city => unicode.name_key(city.name)))
  is_sound = names.size == project.cities.size
    and project.cities.all(city => is_id(city.id))
    and project.lenders.all(lender => is_id(lender.id))
    and project.artworks.all(artwork => is_id(artwork.id))
    and has_sound_bookings(project)
  if is_sound { project } else { none }
}

// No two have one name, no object is booked twice, and nothing is in the way of any.
fn has_sound_bookings(project: Project) -> Bool {
  names = Set.of(project.bookings.map(booking => (booking.city, booking.number)))
  ids = project.bookings.flat_map(booking => booking.objects().map(packed => packed.id))
  names.size == project.bookings.size
    and Set.of(ids).size == ids.size
    and obstacles_in(project).is_empty()
}

fn is_id(id: Int) -> Bool { 0 < id < id_limit }
