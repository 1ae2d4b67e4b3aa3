// Sorts objects into the groups that should travel together.
import ./artworks { Artwork }

// A whole set, or one object that isn't in any.
pub type Group { pub readonly set: Text?, pub readonly members: List<Artwork> }
  claim not @members.is_empty()
  claim every member in @members { member.set == @set }
  claim @set is not none or @members.size == 1

pub spec fn copies_among(groups: [Group], artwork: Artwork) -> Int {
  groups.sum(group => group.members.count(member => member == artwork))
}

pub fn groups_of(artworks: [Artwork]) -> List<Group> {
  claim every artwork: Artwork {
    copies_among(result, artwork) == artworks.count(other => other == artwork)
  }

  claim every set: Text { result.count(group => group.set == set) <= 1 }
  claim every group in result {
    every member in group.members { artworks.has(member) }
  }

  claim every group in result {
    every artwork in artworks {
      if group.set is not none and artwork.set == group.set { group.members.has(artwork) }
    }
  }

  var groups = List<Group>()
  for at, next in artworks {
    invariant every artwork: Artwork {
      copies_among(groups, artwork) == artworks[..at].count(other => other == artwork)
    }

    invariant every later in 0..groups.size {
      every earlier in 0..later {
        groups[later].set is none or groups[earlier].set != groups[later].set
      }
    }

    invariant every group in groups {
      every artwork in artworks[..at] {
        if group.set is not none and artwork.set == group.set { group.members.has(artwork) }
      }
    }

    if next.set is not none and groups.find_where(group => group.set == next.set) is some(found) {
      groups[found].members.push(next)
    } else {
      groups.push(Group { set: next.set, members: [next] })
    }
  }

  groups
}
