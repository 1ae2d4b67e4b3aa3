// Why dropping a needless reason never leaves a parted set unexplained, and why a plan for the
// objects that aren't booked holds for the whole project.
part of plan

// If one shipment has the whole of a set, there's none of it left to be anywhere else.
proof fn one_place(plan: Plan, project: Project, set: Str, parting: Parting, at: Int) {
  require every artwork: Artwork {
    plan.appearances(artwork) == project.artworks.count(other => other == artwork)
  }

  require 0 <= at < plan.shipments.size
  require parting.covers(set, project)
    and has_all(plan.shipments[at].crates, parting.overload.crates)
  claim plan.places(set) <= 1

  listed_once(project)
  others = plan.shipments.without(at)
  prove every artwork in project.artworks {
    if artwork.set == set { copies_in(plan.shipments[at].crates, artwork) > 0 }
  }

  prove every artwork: Artwork {
    copies_aboard(others, artwork)
      == copies_aboard(plan.shipments, artwork) - copies_in(plan.shipments[at].crates, artwork)
  }

  prove every artwork: Artwork {
    if artwork.set == set {
      copies_aboard(others, artwork) == 0
        and plan.unresolved.count(entry => entry.artwork == artwork) == 0
    }
  }

  prove every entry in plan.unresolved { entry.artwork.set != set }
  prove every other in others { members_in(other.crates, set) == 0 } by {
    prove every artwork: Artwork {
      if artwork.set == set { copies_in(other.crates, artwork) == 0 }
    }

    no_members(other.crates, set)
  }

  prove carriers_of(others, set) == 0
}

// What's true of some of a project's objects is still true among all of them.
proof fn fair_to_whole(plan: Plan, some_of: Project, project: Project) {
  require some_of.is_part_of(project) and plan.is_fair_to(some_of)
  claim plan.is_fair_to(project)
  claim every piece: Piece {
    if some_of.has_piece(piece) { project.has_piece(piece) }
  }

  prove every piece: Piece {
    if some_of.has_piece(piece) { project.has_piece(piece) }
  }
}

proof fn none_booked(booked: [Shipment], set: Str) {
  require every shipment in booked { members_in(shipment.crates, set) == 0 }
  claim every artwork: Artwork {
    if artwork.set == set { copies_aboard(booked, artwork) == 0 }
  }
}
