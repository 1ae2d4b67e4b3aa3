// Looks for another way to share crates, when the first is too heavy or too bulky for one shipment.
import ./breaches { first_breach, is_from, is_within }
import ./crates { Crate, are_well_shared, have_gained }
import ./pieces { Piece }
import ./terms { Terms }

// Six objects can share crates in 203 ways, and each object after that multiplies the work.
pub const most_recrated = 6

// Adds the rest to the crates so that they break no limit, or returns none if there's no way to.
pub fn crated_within(crates: [Crate], rest: [Piece], city: Int, terms: Terms) -> List<Crate>? {
  claim if result is some(found) { have_gained(found, crates, rest) }
  claim if result is some(found) { is_from(found, city) and is_within(found, terms.limits) }
  claim if result is some(found) { are_well_shared(found, terms) }

  // Adding an object never makes a load lighter or smaller, so this way can be given up at once.
  if first_breach(crates, city, terms.limits) is not none { return none }

  // A crate is only judged once it's finished, since three may share well where two of them don't.
  next = rest.first() else {
    return if crates.all(crate => crate.is_worth_sharing(terms)) { some(crates) } else { none }
  }

  for at, crate in crates {
    shared = crate.enlarged_for(next, terms) else continue
    var tried: List<Crate> = crates
    tried[at] = shared
    if crated_within(tried, rest[1..], city, terms) is some(found) { return found }
  }

  crated_within(crates + [Crate.around(next)], rest[1..], city, terms)
}
