import ./project { Entry }
import ./samples { lying_flat, pieces_of, plaque, sized, weighing }
import ./terms { Packing }
import ./units { Length }

fn crates_for(entries: [Entry], under: Terms = Terms {}) -> List<Crate> {
  var crates = List<Crate>()
  pack(edit crates, pieces_of(entries), under)
  crates
}

fn counts(crates: [Crate]) -> List<Int> { crates.map(crate => Int(crate.pieces.size)) }

test "a crate adds padding, walls and a skid to its object" {
  crate = crates_for([plaque("A")])[0]
  expect crate.inside == Extent { width: 40, depth: 20, height: 50 }
  expect crate.outside() == Extent { width: 46, depth: 26, height: 66 }

  // That's 10.71 kg of timber, 1.2 kg of foam and the 10 kg plaque.
  expect crate.weight() == 22
}

test "parts of a centimetre round up, the object faces the front, and ivory gets more foam" {
  var tusk = sized(plaque("Tusk"), 20.1, 12, 150.5)
  tusk.details.material = :ivory
  expect crates_for([tusk])[0].inside == Extent { width: 171, depth: 32, height: 41 }
}

test "objects of a like size share a crate, up to the number that's allowed" {
  five = List.filled(5, plaque("A"))
  expect counts(crates_for(five)) == [4, 1]
  expect crates_for(five)[0].outside() == Extent { width: 46, depth: 86, height: 66 }
  alone = Terms { packing: Packing { most_in_a_crate: 1 } }
  expect counts(crates_for(five, under: alone)) == [1, 1, 1, 1, 1]
}

test "a crate isn't shared between institutions, or with something far smaller" {
  expect counts(crates_for([plaque("A"), plaque("B", institution: "Other")])) == [1, 1]
  expect counts(crates_for([plaque("A"), sized(plaque("B"), 10, 10, 10)])) == [1, 1]
}

test "sharing stops at the carrier's limits" {
  expect counts(crates_for(List.filled(3, weighing(plaque("A"), 200)))) == [2, 1]
  narrow = Terms { limits: Limits { crate_length: 66, crate_width: 46 } }
  expect counts(crates_for(List.filled(4, plaque("A")), under: narrow)) == [3, 1]
}

test "a flat object has its smallest measurement vertical, whichever that is" {
  (height, width, depth): (Length, Length, Length) =
    each((40, 30, 9.1), (40, 9.1, 30), (30, 40, 9.1), (30, 9.1, 40), (9.1, 40, 30), (9.1, 30, 40))
  crate = crates_for([lying_flat(sized(plaque("A"), height, width, depth))])[0]
  expect crate.outside() == Extent { width: 56, depth: 46, height: 36 }

  // That's 11.25 kg of timber, 1.2 kg of foam and the 10 kg plaque.
  expect crate.weight() == 23
}

test "flat objects share a crate side by side, and may share with an upright one" {
  flat = lying_flat(plaque("A"))
  for other in [flat, sized(plaque("B"), 10, 40, 30)] {
    expect crates_for([flat, other]).map(it => it.inside)
      == [Extent { width: 50, depth: 80, height: 20 }]
  }

  // One crate for these two would be bulkier than a crate for each.
  expect counts(crates_for([plaque("B"), flat])) == [1, 1]
}
