// Sorts objects into the groups that should travel together.
import ./artworks { Artwork }

// A whole set, or one object that isn't in any.
pub type Group { pub readonly set: Text?, pub readonly members: List<Artwork> }
  claim not @members.is_empty()
  claim every member in @members { member.set == @set }

pub spec fn copies_among(groups: [Group], artwork: Artwork) -> Int {
  groups.sum(group => group.members.count(member => member == artwork))
}

pub fn groups_of(artworks: [Artwork]) -> List<Group> {
  claim every artwork: Artwork {
    copies_among(result, artwork) == artworks.count(other => other == artwork)
  }

  claim every set: Text { result.count(group => group.set == set) <= 1 }
  claim every group in result {
    every member in group.members { artworks.has(member) }
  }

  var groups = List<Group>()
  for at, next in artworks {
    invariant every artwork: Artwork {
      copies_among(groups, artwork) == artworks[..at].count(other => other == artwork)
    }

    if next.set is not none and groups.find_where(group => group.set == next.set) is some(found) {
      groups[found].members.push(next)
    } else {
      groups.push(Group { set: next.set, members: [next] })
    }
  }

  groups
}
