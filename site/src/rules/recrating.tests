import random
import ./breaches { total_volume, total_weight }
import ./pieces { largest_first }
import ./samples { assorted_set, pieces_of, plaque, sized }
import ./shipments { Shipment }
import ./terms { Limits }

// Every way to crate the pieces, with no regard to the limits on a shipment.
fn cratings(pieces: [Piece]) -> List<List<Crate>> {
  var ways: List<List<Crate>> = [[]]
  for piece in largest_first(pieces) {
    var longer = List<List<Crate>>()
    for way in ways {
      longer.push(way + [Crate.around(piece)])
      for at, crate in way {
        shared = crate.shared_with(piece, Terms {}) else continue
        longer.push(way[..at] + [shared] + way[at + 1..])
      }
    }

    ways = longer
  }

  ways
}

fn goes_as_one(pieces: [Piece], limits: Limits) -> Bool {
  _ = Shipment.carrying(pieces, Terms { limits }) catch _ { return false }
  true
}

test "up to six objects go as one if their lightest crating does, and not otherwise" (seed: u32) {
  var rng = random.new(seed)
  for size in 2..=6 {
    pieces = pieces_of(assorted_set(size, edit rng))
    lightest = cratings(pieces).map(crates => total_weight(crates)).min() else panic("there's one")
    expect goes_as_one(pieces, Limits { shipment_weight: lightest })
    expect not goes_as_one(pieces, Limits { shipment_weight: lightest - 1 })
  }
}

test "a load that's barely too bulky is recrated too" {
  // Crated largest first, these take up 1.03 m³.
  pieces = pieces_of([
    sized(plaque("A"), 83, 72, 8),
    sized(plaque("B"), 84, 73, 14),
    sized(plaque("C"), 113, 72, 26),
  ])

  expect total_volume(Shipment.carrying(pieces, Terms {}).crates) == 1_027_620
  small = Terms { limits: Limits { shipment_volume: 1 } }
  expect total_volume(Shipment.carrying(pieces, small).crates) == 983_664
}
