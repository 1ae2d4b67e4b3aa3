import random
import ./breaches { total_volume }
import ./samples { assorted_set, pieces_of, plaque, sized }
import ./shipments { Shipment }
import ./terms { Kilograms, Limits, Packing }

// This model goes by the rules in README.md, and uses none of the planner's crates.
data Load { kilograms: Int, cubic_cm: Int }

// Every way to divide the pieces into groups.
fn divisions(pieces: [Piece]) -> List<List<List<Piece>>> {
  next = pieces.first() else return [[]]
  var ways = List<List<List<Piece>>>()
  for way in divisions(pieces[1..]) {
    ways.push(way + [[next]])
    for at, group in way { ways.push(way[..at] + [group + [next]] + way[at + 1..]) }
  }

  ways
}

fn in_one_crate(pieces: [Piece]) -> Load {
  width = pieces.map(piece => piece.slot.width).max() else panic("a crate isn't empty")
  height = pieces.map(piece => piece.slot.height).max() else panic("a crate isn't empty")
  depth = pieces.sum(piece => piece.slot.depth)
  (across, deep, tall) = (width + 6, depth + 6, height + 16)
  milligrams = 1800 * (across * deep + across * tall + deep * tall)
    + 30 * width * depth * height
    + 10_000 * pieces.sum(piece => piece.weight.units)
  Load { kilograms: milligrams.ceil_div(1_000_000), cubic_cm: across * deep * tall }
}

fn load_of(groups: [List<Piece>]) -> Load {
  Load {
    kilograms: groups.sum(group => in_one_crate(group).kilograms),
    cubic_cm: groups.sum(group => in_one_crate(group).cubic_cm),
  }
}

fn may_share(pieces: [Piece], terms: Terms) -> Bool {
  (together, apart) = (in_one_crate(pieces), load_of(pieces.map(piece => [piece])))
  pieces.size <= terms.packing.most_in_a_crate
    and pieces.all(piece => piece.artwork.lender == pieces[0].artwork.lender)
    and together.kilograms <= min(apart.kilograms, terms.limits.crate_weight)
    and together.cubic_cm <= apart.cubic_cm
}

fn goes_as_one(pieces: [Piece], terms: Terms, kilograms: Kilograms) -> Bool {
  within = Terms { ..terms, limits: Limits { ..terms.limits, shipment_weight: kilograms } }
  _ = Shipment.carrying(pieces, within) catch _ { return false }
  true
}

test "up to six objects go as one if their lightest crating does, and not otherwise" (seed: u32) {
  var rng = random.new(seed)
  for size in 2..=6 {
    var entries = assorted_set(size, edit rng)
    for edit entry in entries {
      if rng.below(6) == 0 { entry.institution = "Other" }
    }

    terms = Terms {
      limits: Limits { crate_weight: 50 + rng.below(100) },
      packing: Packing { most_in_a_crate: 2 + rng.below(5) },
    }

    pieces = pieces_of(entries)
    allowed = divisions(pieces).filter(way => way.all(group => may_share(group, terms)))
    lightest = allowed.map(way => load_of(way).kilograms).min() else panic("each can go alone")
    expect goes_as_one(pieces, terms, lightest) and not goes_as_one(pieces, terms, lightest - 1)
  }
}

test "a load that's barely too bulky is recrated too" {
  // Crated largest first, these take up 1.03 m³.
  pieces = pieces_of([
    sized(plaque("A"), 83, 72, 8),
    sized(plaque("B"), 84, 73, 14),
    sized(plaque("C"), 113, 72, 26),
  ])

  expect total_volume(Shipment.carrying(pieces, Terms {}).crates) == 1_027_620
  small = Terms { limits: Limits { shipment_volume: 1 } }
  expect total_volume(Shipment.carrying(pieces, small).crates) == 983_664
}
