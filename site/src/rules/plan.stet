// Works out where every object goes. The claims on `make` are the rules that the page promises.
//
// Each of these calls the next, with fewer objects:
//   make                        the whole project
//   plan_around_bookings        the booked shipments, and the rest
//   plan_each_group             the rest, which it merges into fewer shipments
//   plan_one_group              a set, or an object that's in none
//   ship_whole, ship_in_parts   its pieces, by turns, until each part can go or is a lone piece
//   ship_each_piece             pieces that have to start out apart
//   ship_one_piece              one of those
import ./artworks { Artwork }
import ./bookings { Booking }
import ./breaches { Overload }
import ./consolidation {
  all_follow, carriers_of, consolidate, copies_aboard, is_aboard, is_one_group, keeps_to_wait,
}
import ./crates { copies_in, have_gained, holds, members_in, no_members, value_of }
import ./groups { Group, copies_among, groups_of }
import ./lenders { Lender }
import ./obstacles { shipment_for }
import ./pieces { Piece, largest_first }
import ./project { Project, listed_once }
import ./schedule { is_last_ready_on }
import ./shipments { Shipment, has_all }
import ./terms { Terms }

part proofs/plan

pub type Reason =
  | incomplete      // Some of its own details are missing.
  | waiting         // Another object in its set has details missing.
  | over(Overload)  // It breaks a limit even by itself.

pub data Unresolved { artwork: Artwork, reason: Reason }

// Objects of one set that can't go in one shipment, and the limit that prevents it.
pub data Parting { set: Text?, overload: Overload }

pub data Plan {
  shipments: List<Shipment> = [],
  unresolved: List<Unresolved> = [],
  partings: List<Parting> = [],
}

// How many times an object appears, in a crate or on the unresolved list.
pub spec fn Plan.appearances(self, artwork: Artwork) -> Int {
  copies_aboard(@shipments, artwork) + @unresolved.count(entry => entry.artwork == artwork)
}

// How many places a set's objects are in. Each shipment is a place, and so is the unresolved list.
pub spec fn Plan.places(self, set: Str) -> Int {
  carriers_of(@shipments, set) + Int(@unresolved.count(entry => entry.artwork.set == set) > 0)
}

// Some of this set is in a booked shipment.
spec fn Plan.has_booked(self, set: Str) -> Bool {
  any shipment in @shipments {
    shipment.booking is not none and members_in(shipment.crates, set) > 0
  }
}

// One of the reasons is about the whole of this set.
pub spec fn Plan.explains(self, set: Str, project: Project) -> Bool {
  any parting in @partings { parting.covers(set, project) }
}

spec fn Parting.covers(self, set: Str, project: Project) -> Bool {
  @set == set and every artwork in project.artworks {
    if artwork.set == set { copies_in(@overload.crates, artwork) > 0 }
  }
}

// It's this set's own objects that break one of this project's limits.
spec fn Parting.is_fair_to(self, project: Project) -> Bool {
  @overload.is_fair_to(project) and every piece: Piece {
    if holds(@overload.crates, piece) { piece.artwork.set == @set }
  }
}

// The reason that's given is true of this object.
spec fn Unresolved.is_fair_to(self, project: Project) -> Bool {
  match @reason {
    :incomplete => @artwork.details.has_gaps()
    :waiting => not @artwork.details.has_gaps()
      and @artwork.set is not none
      and any other in project.artworks { other.set == @artwork.set and other.details.has_gaps() }
    :over(overload) => overload.is_fair_to(project)
      and every other: Artwork { copies_in(overload.crates, other) == Int(other == @artwork) }
  }
}

spec fn Plan.is_fair_to(self, project: Project) -> Bool {
  (every parting in @partings { parting.is_fair_to(project) })
    and every entry in @unresolved { entry.is_fair_to(project) }
}

// Every crate is from one of these institutions, and leaves from its city.
pub spec fn Plan.is_sent_by(self, lenders: [Lender]) -> Bool {
  every shipment in @shipments {
    every crate in shipment.crates {
      lenders.any(lender => lender.id == crate.lender and lender.city == shipment.city)
    }
  }
}

pub fn make(project: Project) -> Plan {
  // No shipment exceeds the insured value limit.
  claim every shipment in result.shipments {
    value_of(shipment.crates) <= project.terms.limits.value
  }

  // None leaves before its objects are released.
  claim every shipment in result.shipments {
    every crate in shipment.crates {
      every piece in crate.pieces {
        piece.artwork.details.release is some(release) and release <= shipment.leaves
      }
    }
  }

  // Each booking has one shipment, whose type gives it that booking's day and crates. No other
  // shipment is booked.
  claim every booking: Booking {
    result.shipments.count(shipment => shipment.booking == booking)
      == project.bookings.count(other => other == booking)
  }

  // Any other leaves on the day that its last object is ready, which allows for the days to pack
  // and for "Nothing leaves before". No object is kept back longer than the longest wait, except by
  // its set.
  claim every shipment in result.shipments {
    if shipment.booking is none {
      is_last_ready_on(shipment.crates, project.terms.timing, shipment.leaves)
        and keeps_to_wait(shipment, project.terms.timing.longest_wait)
    }
  }

  // Booked or not, each keeps to this project's other limits too.
  claim every shipment in result.shipments { shipment.terms == project.terms }

  // Each object leaves from its institution's city, and is padded as the terms say unless it's
  // booked.
  claim every shipment in result.shipments {
    every crate in shipment.crates {
      every piece in crate.pieces {
        project.has_in_its_city(piece)
          and piece.city == shipment.city
          and (shipment.booking is not none or project.has_piece(piece))
      }
    }
  }

  // So the budget can find someone to charge for every crate.
  claim result.is_sent_by(project.lenders)

  // Every object appears once, and nothing else does.
  claim every artwork: Artwork {
    result.appearances(artwork) == project.artworks.count(other => other == artwork)
  }

  // An object is only left out for missing details, its own or its set's, or for a limit that it
  // breaks by itself. So everything else is shipped.
  claim every entry in result.unresolved { entry.is_fair_to(project) }

  // A set stays together, or some of it is booked, or the plan says which limit prevents it.
  claim every set: Text {
    result.places(set) <= 1 or result.has_booked(set) or result.explains(set, project)
  }

  claim every parting in result.partings { parting.is_fair_to(project) }

  // Objects that travel together are never said to be over a limit.
  claim every parting in result.partings {
    every shipment in result.shipments { not has_all(shipment.crates, parting.overload.crates) }
  }

  var booked = List<Shipment>()
  for at, next in project.bookings {
    invariant every shipment in booked {
      shipment.booking is not none and every crate in shipment.crates {
        every piece in crate.pieces { project.has_in_its_city(piece) }
      }
    }

    invariant every booking: Booking {
      booked.count(it => it.booking == booking) == project.bookings[..at].count(it => it == booking)
    }

    booked.push(shipment_for(next, project) catch _ {
      panic("a booking is kept within the limits")
    })
  }

  var plan = plan_around_bookings(booked, project)
  spec unsorted = plan
  plan.shipments.sort_by(shipment => (shipment.leaves, shipment.city))
  prove every shipment in plan.shipments { unsorted.shipments.has(shipment) }
  prove every shipment in unsorted.shipments { plan.shipments.has(shipment) }
  prove every set: Text { plan.places(set) == unsorted.places(set) }
  prove every set: Text {
    if unsorted.has_booked(set) { plan.has_booked(set) }
  }

  prove every set: Text {
    if unsorted.explains(set, project) { plan.explains(set, project) }
  }

  // The reasons from `parted_anyway` were found with nothing booked, so they haven't yet been held
  // against these shipments. A booking may carry all the objects that one of them is about.
  plan.drop_needless_partings(project)
  plan
}

spec fn is_planned_for(shipment: Shipment, project: Project) -> Bool {
  shipment.booking is none and every crate in shipment.crates {
    every piece in crate.pieces { project.has_piece(piece) }
  }
}

// Plans the other objects as if those in these shipments weren't there.
fn plan_around_bookings(booked: [Shipment], project: Project) -> Plan {
  proved require every shipment in booked { shipment.booking is not none }
  claim result.is_fair_to(project)
  claim every shipment in result.shipments {
    booked.has(shipment) or is_planned_for(shipment, project)
  }

  claim every set: Text {
    result.places(set) <= 1 or result.has_booked(set) or result.explains(set, project)
  }

  rest = without(booked, project)
  free = plan_each_group(rest)
  proof fair_to_whole(free, rest, project)
  plan = Plan {
    shipments: booked + free.shipments,
    unresolved: free.unresolved,
    partings: parted_anyway(booked, project) + free.partings,
  }

  prove every set: Text {
    plan.places(set) <= 1 or plan.has_booked(set) or plan.explains(set, project)
  } by {
    if not plan.has_booked(set) {
      // None of the set is booked, so all of it is among the rest.
      none_booked(booked, set)
      prove every artwork in project.artworks {
        if artwork.set == set { rest.artworks.has(artwork) }
      }
    }
  }

  plan
}

// The limits that would part these shipments' sets even if nothing were booked. An object that has
// details missing is left out, since the others may break a limit without it.
fn parted_anyway(booked: [Shipment], project: Project) -> List<Parting> {
  claim every parting in result { parting.is_fair_to(project) }

  sets = Set.of(booked.flat_map(it => it.pieces().filter_map(piece => piece.artwork.set)))
  var complete = project
  complete.keep_only(it => it.set is some(set) and sets.has(set) and not it.details.has_gaps())
  plan = plan_each_group(complete)
  proof fair_to_whole(plan, complete, project)
  plan.partings
}

// The project as it would be if these shipments' objects weren't there.
fn without(shipments: [Shipment], project: Project) -> Project {
  claim result.is_part_of(project)
  claim every artwork: Artwork {
    result.artworks.count(other => other == artwork) + copies_aboard(shipments, artwork)
      == project.artworks.count(other => other == artwork)
  }

  var rest = project
  for shipment in shipments {
    for crate in shipment.crates {
      for piece in crate.pieces { rest.take_out(piece.artwork) }
    }
  }

  rest
}

// Plans every one of the project's objects, with no regard to bookings.
fn plan_each_group(project: Project) -> Plan {
  claim all_follow(result.shipments, project.terms) and result.is_fair_to(project)
  claim every shipment in result.shipments {
    keeps_to_wait(shipment, project.terms.timing.longest_wait)
  }

  claim every piece: Piece {
    if is_aboard(result.shipments, piece) { project.has_piece(piece) }
  }

  claim every artwork: Artwork {
    result.appearances(artwork) == project.artworks.count(other => other == artwork)
  }

  claim every set: Text { result.places(set) <= 1 or result.explains(set, project) }
  claim every parting in result.partings {
    every shipment in result.shipments { not has_all(shipment.crates, parting.overload.crates) }
  }

  proof listed_once(project)
  groups = groups_of(project.artworks)
  var plan = Plan {}
  for at, next in groups {
    invariant every artwork: Artwork {
      plan.appearances(artwork) == copies_among(groups[..at], artwork)
    }

    invariant every set: Text {
      plan.places(set) <= groups[..at].count(group => group.set == set)
        or plan.explains(set, project)
    }

    invariant every piece: Piece {
      if is_aboard(plan.shipments, piece) { project.has_piece(piece) }
    }

    invariant plan.is_fair_to(project)
    invariant every lot in plan.shipments { is_one_group(lot) }

    plan.append(plan_one_group(next, project))
  }

  wait = project.terms.timing.longest_wait
  plan.shipments = consolidate(plan.shipments, project.terms, wait)

  // A merge crates its objects afresh, so the parts of a set sometimes fit together after all. This
  // can't be left to `make`, since `parted_anyway` keeps these reasons without these shipments.
  plan.drop_needless_partings(project)
  plan
}

// A limit isn't given as a reason if its objects all travel in one shipment.
fn Plan.drop_needless_partings(edit self, project: Project) {
  proved require every artwork: Artwork {
    @appearances(artwork) == project.artworks.count(other => other == artwork)
  }

  claim @shipments == old @shipments and @unresolved == old @unresolved
  claim every parting in @partings { (old @partings).has(parting) }
  claim every parting in @partings {
    every shipment in @shipments { not has_all(shipment.crates, parting.overload.crates) }
  }

  claim every set: Text {
    if (old self).explains(set, project) { @places(set) <= 1 or @explains(set, project) }
  }

  prove every set: Text {
    every parting in @partings {
      every at in 0..@shipments.size {
        if parting.covers(set, project)
            and has_all(@shipments[at].crates, parting.overload.crates) {
          @places(set) <= 1
        }
      }
    }
  } by {
    one_place(self, project, set, parting, at)
  }

  @partings = @partings.filter(
    parting => not @shipments.any(shipment => shipment.carries_all(parting.overload.crates))
  )
}

fn Plan.append(edit self, take other: Plan) {
  claim @shipments == old @shipments + other.shipments
  claim every artwork: Artwork {
    @appearances(artwork) == (old self).appearances(artwork) + other.appearances(artwork)
  }

  claim every set: Text { @places(set) <= (old self).places(set) + other.places(set) }
  claim @unresolved == old @unresolved + other.unresolved
  claim @partings == old @partings + other.partings

  @shipments.append(other.shipments)
  @unresolved.append(other.unresolved)
  @partings.append(other.partings)
}

// Nothing in a set is shipped until all of it can be planned, since no limit would excuse leaving
// the rest behind.
fn plan_one_group(group: Group, project: Project) -> Plan {
  proved require every member in group.members { project.artworks.has(member) }
  proved require every artwork: Artwork { group.members.count(member => member == artwork) <= 1 }
  proved require every artwork in project.artworks {
    if group.set is not none and artwork.set == group.set { group.members.has(artwork) }
  }

  claim all_follow(result.shipments, project.terms) and result.is_fair_to(project)
  claim every lot in result.shipments { is_one_group(lot) }
  claim every piece: Piece {
    if is_aboard(result.shipments, piece) { project.has_piece(piece) }
  }

  claim every artwork: Artwork {
    result.appearances(artwork) == group.members.count(member => member == artwork)
  }

  claim every set: Text {
    result.places(set) <= Int(group.set == set) or result.explains(set, project)
  }

  var pieces = List<Piece>()
  for member in group.members {
    piece = Piece.from(member, project.city_of(member), project.terms.packing.padding)
      else return Plan { unresolved: group.members.map(held_back) }
    pieces.push(piece)
  }

  ship_whole(pieces, group.set, project)
}

fn held_back(artwork: Artwork) -> Unresolved {
  Unresolved { artwork, reason: if artwork.details.has_gaps() { :incomplete } else { :waiting } }
}

// They're different objects of the project's, and all in this set.
spec fn are_members(pieces: [Piece], name: Text?, project: Project) -> Bool {
  (every piece in pieces { project.has_piece(piece) and piece.artwork.set == name })
    and every artwork: Artwork { pieces.count(piece => piece.artwork == artwork) <= 1 }
}

// The plan has these pieces, once each, and nothing from any other set.
spec fn Plan.is_for(self, pieces: [Piece], name: Text?, project: Project) -> Bool {
  all_follow(@shipments, project.terms)
    and @is_fair_to(project)
    and (every piece: Piece {
      if is_aboard(@shipments, piece) { pieces.has(piece) }
    })
    and (every artwork: Artwork {
      @appearances(artwork) == pieces.count(piece => piece.artwork == artwork)
    })
    and (every set: Text { name == set or @places(set) == 0 })
}

// Sends the pieces as one shipment if it can, and otherwise records why not and divides them.
fn ship_whole(pieces: [Piece], name: Text?, project: Project) -> Plan {
  proved require are_members(pieces, name, project)
  claim result.is_for(pieces, name, project)
  claim (every set: Text { result.places(set) <= 1 }) or any parting in result.partings {
    parting.set == name and have_gained(parting.overload.crates, [], pieces)
  }

  if pieces.size <= 1 { return ship_each_piece(pieces, name, project) }
  whole = Shipment.carrying(pieces, project.terms) catch overload {
    var plan = Plan { partings: [Parting { set: name, overload }] }
    plan.append(ship_in_parts(pieces, name, project))
    return plan
  }

  Plan { shipments: [whole] }
}

// Divides a set no more than it has to: first by city, then by leaving out what can't go at all,
// and only then by the limits on one shipment.
fn ship_in_parts(pieces: [Piece], name: Text?, project: Project) -> Plan {
  proved require not pieces.is_empty() and are_members(pieces, name, project)
  claim result.is_for(pieces, name, project)

  city = pieces[0].city
  elsewhere = pieces.filter(piece => piece.city != city)
  if not elsewhere.is_empty() {
    var plan = ship_whole(pieces.filter(piece => piece.city == city), name, project)
    plan.append(ship_whole(elsewhere, name, project))
    return plan
  }

  stuck = pieces.filter(piece => not can_go_alone(piece, project.terms))
  if not stuck.is_empty() {
    var plan = ship_each_piece(stuck, name, project)
    plan.append(
      ship_whole(pieces.filter(piece => can_go_alone(piece, project.terms)), name, project)
    )
    return plan
  }

  ordered = largest_first(pieces)
  prove every artwork: Artwork {
    ordered.count(piece => piece.artwork == artwork)
      == pieces.count(piece => piece.artwork == artwork)
  }

  var plan = ship_each_piece(ordered, name, project)
  plan.shipments = consolidate(plan.shipments, project.terms, none)
  plan
}

fn can_go_alone(piece: Piece, terms: Terms) -> Bool {
  _ = Shipment.carrying([piece], terms) catch _ { return false }
  true
}

// Gives each piece a shipment of its own, or lists it as unresolved if it can't have one.
fn ship_each_piece(pieces: [Piece], name: Text?, project: Project) -> Plan {
  proved require are_members(pieces, name, project)
  claim result.is_for(pieces, name, project)
  claim every set: Text { result.places(set) <= pieces.size }

  var plan = Plan {}
  for at, piece in pieces {
    invariant plan.is_for(pieces[..at], name, project)

    plan.append(ship_one_piece(piece, project))
  }

  plan
}

fn ship_one_piece(piece: Piece, project: Project) -> Plan {
  proved require project.has_piece(piece)
  claim result.is_for([piece], piece.artwork.set, project)
  claim every set: Text { result.places(set) <= 1 }

  shipment = Shipment.carrying([piece], project.terms) catch overload {
    return Plan { unresolved: [Unresolved { artwork: piece.artwork, reason: :over(overload) }] }
  }

  Plan { shipments: [shipment] }
}
