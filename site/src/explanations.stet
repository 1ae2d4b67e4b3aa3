// The sentences that say why an object can't travel, why a set is parted, or why a change is
// refused.
import ./rules/artworks { Artwork }
import ./rules/bookings { Booking }
import ./rules/breaches { Overload }
import ./rules/crates { Crate }
import ./rules/obstacles { Obstacle, turned_in }
import ./rules/plan { Parting, Plan, Unresolved }
import ./rules/project { Project }
import ./wording { crate_size, cubic_metres, date, kilograms, listed, listed_up_to, money }

const most_objects_named = 3

pub fn why_unresolved(entry: Unresolved, project: Project) -> Text {
  match entry.reason {
    :incomplete =>
      "It still needs its {listed(entry.artwork.details.gaps().map(gap => "{gap.label}"))}."
    :waiting => {
      awaited = project.artworks.filter(
        other => other.set == entry.artwork.set and other.details.has_gaps()
      )
      "It waits for the details of {named(awaited)}, so that the set can travel together."
    }
    :over(overload) => why_alone_is_over(overload, project)
  }
}

pub fn why_alone_is_over(overload: Overload, project: Project) -> Text {
  describe(overload, "By itself it", project)
}

// Returns a sentence for each limit that parts a set, and one for any bookings that do.
pub fn why_parted(set: Str, plan: Plan, project: Project) -> List<Text> {
  whole = project.artworks.filter(artwork => artwork.set == set)
  partings = plan.partings.filter(parting => parting.set == set)
  bookings = bookings_parting(set, whole.size, plan).map(booking => project.booking_name(booking))
  if partings.is_empty() and bookings.is_empty() { return [] }

  limits = limit_sentences(whole, partings, project)
  if bookings.is_empty() { return limits }

  // A partly booked set is planned both whole and without its booked objects, so the same limit can
  // be found twice. Any other set is planned once, and sentences that read alike are both needed.
  distinct = Set.of(limits).map(sentence => sentence)
  distinct + ["Part of it is booked in {listed(bookings)}, and nothing joins a booked shipment."]
}

fn limit_sentences(whole: [Artwork], partings: [Parting], project: Project) -> List<Text> {
  // One sentence names every city, even that of an object whose details aren't all in.
  var sentences = List<Text>()
  cities = cities_of(whole, project)
  if cities.size > 1 { sentences.push(in_cities(cities)) }
  for parting in partings {
    if parting.overload.breach is :cities { continue }
    members = contents(parting.overload.crates)
    subject = if members.size == whole.size {
      "Together the set"
    } else {
      "The part with {named(members)}"
    }

    sentences.push(describe(parting.overload, subject, project))
  }

  sentences
}

// The bookings that have some of a set of this size, but not all of it.
fn bookings_parting(set: Str, size: Int, plan: Plan) -> List<Booking> {
  var found = List<Booking>()
  for shipment in plan.shipments {
    booking = shipment.booking else continue
    held = shipment.crates.sum(crate => crate.pieces.count(piece => piece.artwork.set == set))
    if 0 < held < size { found.push(booking) }
  }

  found
}

// The project is as it was before the change, so it still has any object that would be removed.
pub fn why_refused(obstacle: Obstacle, project: Project) -> Text {
  booking = obstacle.booking
  name = project.booking_name(booking)
  match obstacle.cause {
    :over(overload) => "{name} is booked, and would be over a limit. {describe(overload, "With this change it", project)}"
    :resized(crate) => {
      turned = turned_in(crate, project)
      flat = turned.count(artwork => artwork.details.is_flat)
      how = if flat == turned.size {
        "laid flat"
      } else if flat == 0 {
        "stood up"
      } else {
        "turned"
      }

      "{name} is booked, so {named(turned)} can't be {how}. That would change a booked crate to {crate_size(crate.outside())}."
    }
    :object(id, clash) => {
      title = named([project.artwork(id) else panic("it was there before the change")])
      match clash {
        :removed => "{name} is booked, so {title} can't be removed."
        :cleared(gap) => "{name} is booked, so {title} needs its {gap.label}."
        :changed(detail) => "{name} is booked, so the {detail.label} of {title} can't change."
        :released_later =>
          "{name} is booked for {date(booking.day)}, so {title} can't be released after that."
      }
    }
  }
}

fn describe(overload: Overload, subject: Str, project: Project) -> Text {
  limits = overload.limits
  currency = project.terms.currency
  match overload.breach {
    :cities => in_cities(cities_of(contents(overload.crates), project))
    :value(value) => "{subject} is worth {money(value, currency)}, and the insurer's limit for a shipment is {money(limits.value, currency)}."
    :crate_size(size) => {
      crate = crate_where(overload, it => it.outside() == size)
      "{crate} would be {crate_size(size)}, and the carrier takes up to {limits.crate_length} × {limits.crate_width} × {limits.crate_height} cm."
    }
    :crate_weight(weight) => {
      crate = crate_where(overload, it => it.weight() == weight)
      "{crate} would weigh {kilograms(weight)}, and the carrier's limit for a crate is {kilograms(limits.crate_weight)}."
    }
    :weight(weight) => "{subject} weighs {kilograms(weight)} in crates, and the carrier's limit for a shipment is {kilograms(limits.shipment_weight)}."
    :volume(volume) => "{subject} takes up {cubic_metres(volume)} in crates, and the carrier's limit for a shipment is {limits.shipment_volume} m³."
  }
}

fn cities_of(artworks: [Artwork], project: Project) -> List<Text> {
  cities = Set.of(artworks.map(artwork => project.city_of(artwork)))
  project.cities.filter(city => cities.has(city.id)).map(city => "{city.name}")
}

fn in_cities(names: [Text]) -> Text {
  "Its objects are in {listed(names)}, and a shipment leaves from one city."
}

fn crate_where(overload: Overload, is_at_fault: fn(Crate) -> Bool) -> Text {
  if contents(overload.crates).size == 1 { return "Its crate" }
  crate = overload.crates.first_where(is_at_fault) else panic("a breach is of one of its crates")
  "The crate for {named(contents([crate]))}"
}

fn contents(crates: [Crate]) -> List<Artwork> {
  crates.flat_map(crate => crate.pieces.map(piece => piece.artwork))
}

fn named(artworks: [Artwork]) -> Text {
  listed_up_to(most_objects_named, artworks, artwork => "“{artwork.details.title}”")
}
