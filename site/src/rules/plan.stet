// Works out where every object goes. The claims on `make` are the rules that the page promises.
import ./artworks { Artwork }
import ./breaches { Overload }
import ./consolidation { all_follow, carriers_of, consolidate, copies_aboard, is_aboard }
import ./crates { value_of }
import ./groups { Group, copies_among, groups_of }
import ./pieces { Piece, largest_first }
import ./project { Project }
import ./shipments { Shipment }
import ./terms { Terms }

pub type Reason =
  | incomplete      // Some of its own details are missing.
  | waiting         // Another object in its set has details missing.
  | over(Overload)  // It breaks a limit even by itself.

pub data Unresolved { artwork: Artwork, reason: Reason }

// Objects of one set that can't go in one shipment, and the limit that prevents it.
pub data Parting { set: Text?, overload: Overload }

pub data Plan {
  shipments: List<Shipment> = [],
  unresolved: List<Unresolved> = [],
  partings: List<Parting> = [],
}

// How many times an object appears, in a crate or on the unresolved list.
pub spec fn Plan.appearances(self, artwork: Artwork) -> Int {
  copies_aboard(@shipments, artwork) + @unresolved.count(entry => entry.artwork == artwork)
}

// How many places a set's objects are in. Each shipment is a place, and so is the unresolved list.
pub spec fn Plan.places(self, set: Str) -> Int {
  carriers_of(@shipments, set) + Int(@unresolved.count(entry => entry.artwork.set == set) > 0)
}

pub spec fn Plan.explains(self, set: Str) -> Bool {
  @partings.count(parting => parting.set == set) > 0
}

pub fn make(project: Project) -> Plan {
  // No shipment exceeds the insured value limit.
  claim every shipment in result.shipments {
    value_of(shipment.crates) <= project.terms.limits.value
  }

  // None leaves before its objects are released.
  claim every shipment in result.shipments {
    every crate in shipment.crates {
      every piece in crate.pieces {
        piece.artwork.details.release is some(release) and release <= shipment.leaves
      }
    }
  }

  // Each keeps to this project's other limits too.
  claim all_follow(result.shipments, project.terms)

  // Each object is padded as the terms say, and leaves from its institution's city.
  claim every shipment in result.shipments {
    every crate in shipment.crates {
      every piece in crate.pieces { project.has_piece(piece) and piece.city == shipment.city }
    }
  }

  // Every object appears once, and nothing else does.
  claim every artwork: Artwork {
    result.appearances(artwork) == project.artworks.count(other => other == artwork)
  }

  // A set stays together, or the plan says which limit prevents it.
  claim every set: Text { result.places(set) <= 1 or result.explains(set) }

  groups = groups_of(project.artworks)
  var plan = Plan {}
  for at, next in groups {
    invariant every artwork: Artwork {
      plan.appearances(artwork) == copies_among(groups[..at], artwork)
    }

    invariant every set: Text {
      plan.places(set) <= groups[..at].count(group => group.set == set) or plan.explains(set)
    }

    invariant every piece: Piece {
      if is_aboard(plan.shipments, piece) { project.has_piece(piece) }
    }

    plan.append(plan_group(next, project))
  }

  wait = project.terms.timing.longest_wait
  plan.shipments = consolidate(plan.shipments, project.terms, wait)
  plan.drop_needless_partings()
  plan
}

// Merging crates objects afresh, so the parts of a set sometimes fit together after all. A limit
// that didn't part them isn't given as a reason.
fn Plan.drop_needless_partings(edit self) {
  @partings = @partings.filter(
    parting => not @shipments.any(shipment => shipment.carries_all(parting.overload.crates))
  )
}

fn Plan.append(edit self, take other: Plan) {
  claim @shipments == old @shipments + other.shipments
  claim every artwork: Artwork {
    @appearances(artwork) == (old self).appearances(artwork) + other.appearances(artwork)
  }

  claim every set: Text { @places(set) <= (old self).places(set) + other.places(set) }
  claim every set: Text {
    @explains(set) == ((old self).explains(set) or other.explains(set))
  }

  @shipments.append(other.shipments)
  @unresolved.append(other.unresolved)
  @partings.append(other.partings)
}

// Nothing in a set is shipped until all of it can be planned, since no limit would excuse leaving
// the rest behind.
fn plan_group(group: Group, project: Project) -> Plan {
  proved require every member in group.members { project.artworks.has(member) }
  claim all_follow(result.shipments, project.terms)
  claim every piece: Piece {
    if is_aboard(result.shipments, piece) { project.has_piece(piece) }
  }

  claim every artwork: Artwork {
    result.appearances(artwork) == group.members.count(member => member == artwork)
  }

  claim every set: Text {
    result.places(set) <= Int(group.set == set) or result.explains(set)
  }

  var pieces = List<Piece>()
  for member in group.members {
    piece = Piece.from(member, project.city_of(member), project.terms.packing.padding)
      else return Plan { unresolved: group.members.map(held_back) }
    pieces.push(piece)
  }

  plan_together(pieces, group.set, project.terms)
}

fn held_back(artwork: Artwork) -> Unresolved {
  Unresolved { artwork, reason: if artwork.details.has_gaps() { :incomplete } else { :waiting } }
}

// The plan has these pieces, once each, and nothing from any other set.
spec fn Plan.is_for(self, pieces: [Piece], name: Text?, terms: Terms) -> Bool {
  all_follow(@shipments, terms)
    and (every piece: Piece {
      if is_aboard(@shipments, piece) { pieces.has(piece) }
    })
    and (every artwork: Artwork {
      @appearances(artwork) == pieces.count(piece => piece.artwork == artwork)
    })
    and (every set: Text { name == set or @places(set) == 0 })
}

// Sends the pieces as one shipment if it can, and otherwise records why not and divides them.
fn plan_together(pieces: [Piece], name: Text?, terms: Terms) -> Plan {
  proved require every piece in pieces { piece.artwork.set == name }
  claim result.is_for(pieces, name, terms)
  claim every set: Text { result.places(set) <= 1 or result.explains(set) }

  if pieces.size <= 1 { return plan_singly(pieces, name, terms) }
  whole = Shipment.carrying(pieces, terms) catch overload {
    var plan = Plan { partings: [Parting { set: name, overload }] }
    plan.append(divide(pieces, name, terms))
    return plan
  }

  Plan { shipments: [whole] }
}

// Divides a set no more than it has to: first by city, then by leaving out what can't go at all,
// and only then by the limits on one shipment.
fn divide(pieces: [Piece], name: Text?, terms: Terms) -> Plan {
  proved require not pieces.is_empty() and every piece in pieces { piece.artwork.set == name }
  claim result.is_for(pieces, name, terms)

  city = pieces[0].city
  elsewhere = pieces.filter(piece => piece.city != city)
  if not elsewhere.is_empty() {
    var plan = plan_together(pieces.filter(piece => piece.city == city), name, terms)
    plan.append(plan_together(elsewhere, name, terms))
    return plan
  }

  stuck = pieces.filter(piece => not can_go_alone(piece, terms))
  if not stuck.is_empty() {
    var plan = plan_singly(stuck, name, terms)
    plan.append(plan_together(pieces.filter(piece => can_go_alone(piece, terms)), name, terms))
    return plan
  }

  ordered = largest_first(pieces)
  prove every artwork: Artwork {
    ordered.count(piece => piece.artwork == artwork)
      == pieces.count(piece => piece.artwork == artwork)
  }

  var plan = plan_singly(ordered, name, terms)
  plan.shipments = consolidate(plan.shipments, terms, none)
  plan
}

fn can_go_alone(piece: Piece, terms: Terms) -> Bool {
  _ = Shipment.carrying([piece], terms) catch _ { return false }
  true
}

// Gives each piece a shipment of its own, or lists it as unresolved if it can't have one.
fn plan_singly(pieces: [Piece], name: Text?, terms: Terms) -> Plan {
  proved require every piece in pieces { piece.artwork.set == name }
  claim result.is_for(pieces, name, terms)
  claim every set: Text { result.places(set) <= pieces.size }

  var plan = Plan {}
  for at, piece in pieces {
    invariant plan.is_for(pieces[..at], name, terms)

    plan.append(plan_alone(piece, terms))
  }

  plan
}

fn plan_alone(piece: Piece, terms: Terms) -> Plan {
  claim result.is_for([piece], piece.artwork.set, terms)
  claim every set: Text { result.places(set) <= 1 }

  shipment = Shipment.carrying([piece], terms) catch overload {
    return Plan { unresolved: [Unresolved { artwork: piece.artwork, reason: :over(overload) }] }
  }

  Plan { shipments: [shipment] }
}
