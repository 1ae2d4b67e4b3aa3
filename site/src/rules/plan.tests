import random
import time
import ./breaches { Breach, total_weight }
import ./pieces { Extent }
import ./project { Entry }
import ./samples { assorted_set, booked, day, lying_flat, plaque, project_of, sized, weighing }
import ./terms { Kilograms, Limits }
import ./units { Value }

fn plan_for(entries: [Entry]) -> Plan { make(project_of(entries)) }

fn titles(pieces: [Piece]) -> Text {
  pieces.map(piece => "{piece.artwork.details.title}").sorted().join("")
}

fn Plan.loads(self) -> List<Text> { @shipments.map(shipment => titles(shipment.pieces())) }

fn Plan.reasons(self) -> List<(Text, Breach)> {
  @partings.map(
    parting => (
      titles(parting.overload.crates.flat_map(crate => crate.pieces)),
      parting.overload.breach,
    )
  )
}

test "an empty project has an empty plan" { expect plan_for([]) == Plan {} }

test "a set stays together even where parting it would save a shipment" {
  plan = plan_for([
    plaque("A", value: 2_000_000, set: "Pair"),
    plaque("B", value: 2_000_000, set: "Pair"),
    plaque("C", value: 3_000_000),
    plaque("D", value: 3_000_000),
  ])

  expect plan.loads() == ["AB", "C", "D"] and plan.partings.is_empty()
}

test "a set waits for its last release, however long that is" {
  plan = plan_for([plaque("A", set: "Pair"), plaque("B", release: "2031-01-01", set: "Pair")])
  expect plan.loads() == ["AB"] and plan.shipments[0].leaves == day("2031-01-15")
}

test "a set that's worth too much is divided, and the plan says so" {
  plan = plan_for([
    plaque("A", value: 3_000_000, set: "Three"),
    plaque("B", value: 2_500_000, set: "Three"),
    plaque("C", value: 2_000_000, release: "2029-01-01", set: "Three"),
  ])

  expect plan.loads() == ["B", "AC"]
  expect plan.reasons() == [("ABC", :value(7_500_000))]
}

test "a set in two cities goes from each, and any further division has its own reason" {
  plan = plan_for([
    plaque("A", value: 3_000_000, set: "Four"),
    plaque("B", set: "Four", city: "Ghent"),
    plaque("C", value: 3_000_000, set: "Four"),
    plaque("D", release: "2029-01-01", set: "Four", city: "Ghent"),
  ])

  expect plan.loads() == ["A", "C", "BD"]
  expect plan.reasons() == [("ABCD", :cities), ("AC", :value(6_000_000))]
}

test "an object that can't go at all is left, and the rest of its set goes together" {
  tall = sized(plaque("A", set: "Three"), 200, 30, 10)
  plan = plan_for([tall, plaque("B", set: "Three"), plaque("C", set: "Three")])
  expect plan.loads() == ["BC"]
  expect plan.reasons() is [("ABC", :crate_size(_))]
  expect plan.unresolved is [Unresolved { reason: :over(_), .. }]
}

test "a flat object isn't stood up to make it fit, and nor is an upright one laid down" {
  var entered = project_of([plaque("A"), lying_flat(plaque("B"))])
  entered.terms.limits = Limits { crate_length: 55, crate_width: 55 }
  expect make(entered).loads() == ["A"]
  expect make(entered).unresolved is [Unresolved { reason: :over(found), .. }]
    and found.breach == :crate_size(Extent { width: 56, depth: 46, height: 36 })
  entered.terms.limits = Limits { crate_height: 65 }
  expect make(entered).loads() == ["B"]
}

test "a set waits while any of its objects has details missing" {
  plan = plan_for([plaque("A", set: "Pair"), plaque("B", value: none, set: "Pair"), plaque("C")])
  expect plan.loads() == ["C"] and plan.partings.is_empty()
  expect plan.unresolved.map(entry => entry.reason) == [:waiting, :incomplete]
}

// Crated largest first, these weigh 68 kg. With A and B sharing, and C by itself, they weigh 67.
fn awkward_three() -> List<Entry> {
  [
    weighing(sized(plaque("A", set: "Three"), 37, 29, 11), 14),
    weighing(sized(plaque("B", set: "Three"), 59, 29, 13), 16),
    weighing(sized(plaque("C", set: "Three"), 38, 29, 6), 5),
  ]
}

fn plan_within(entries: [Entry], kilograms: Kilograms) -> Plan {
  var entered = project_of(entries)
  entered.terms.limits.shipment_weight = kilograms
  make(entered)
}

test "a set that fits if it's crated another way goes together, in whatever order it's entered" {
  three = awkward_three()
  for order in [[0, 1, 2], [0, 2, 1], [1, 0, 2], [1, 2, 0], [2, 0, 1], [2, 1, 0]] {
    entries = order.map(at => three[at])
    plan = plan_within(entries, 67)
    expect plan.loads() == ["ABC"] and plan.partings.is_empty()
    expect total_weight(plan.shipments[0].crates) == 67
    expect plan_within(entries, 66).reasons() == [("ABC", :weight(68))]
  }
}

test "so does a set that fits in one crate, though the largest two wouldn't share one" {
  // The crate is 50 × 73 × 77 cm, which is less than the three would take up apart.
  three = [
    weighing(sized(plaque("A", set: "Three"), 51, 34, 14), 12),
    weighing(sized(plaque("B", set: "Three"), 44, 26, 15), 5),
    weighing(sized(plaque("C", set: "Three"), 43, 32, 8), 5),
  ]

  plan = plan_within(three, 52)
  expect plan.loads() == ["ABC"] and plan.partings.is_empty()
  expect plan.shipments[0].crates.size == 1
}

test "so does one city's part of a set" {
  plan = plan_within(awkward_three() + [plaque("D", set: "Three", city: "Ghent")], 67)
  expect plan.loads() == ["ABC", "D"] and plan.reasons() == [("ABCD", :cities)]
}

// The most valuable is merged first, so A and B share. The other four fill a crate of 68 kg.
fn awkward_seven() -> List<Entry> {
  var entries = awkward_three()
  entries[0].details.value = 300_000
  entries[1].details.value = 200_000
  entries.append(List.filled(4, plaque("D", set: "Three", institution: "Other")))
  entries
}

test "a set that's too large to recrate has no reason if its parts come together again" {
  entries = awkward_seven()
  plan = plan_within(entries, 67 + 68)
  expect plan.loads() == ["ABCDDDD"] and plan.partings.is_empty()
  expect plan_within(entries, 66 + 68).reasons() == [("ABCDDDD", :weight(68 + 68))]
}

test "nor is that limit given when it's only a booking that parts the set" {
  entries = awkward_seven()
  var entered = booked(project_of(entries[..1]), "Leeds 1", "2027-03-01")
  for entry in entries[1..] { entered.add(entry) }
  entered.terms.limits.shipment_weight = 67 + 68
  expect make(entered).loads() == ["A", "BCDDDD"] and make(entered).partings.is_empty()
}

// A generated object. The choices are few, so that sets, cities and limits keep meeting.
type Choice = Int where 0 <= it <= 5

data Sketch {
  place: Choice,
  set: Choice,
  value: Choice,
  release: Choice,
  bulk: Choice,
  gap: u8,
  is_flat: Bool,
}

const values: List<Value> = [1, 400_000, 1_500_000, 2_500_000, 5_000_000, 5_000_001]

const releases: List<Text> = [
  "2027-01-01", "2027-01-01", "2027-03-02", "2027-03-03", "1900-01-01", "2200-12-31",
]

fn Sketch.entry(self) -> Entry {
  var entry = plaque(
    "Object",
    value: if @gap == 7 { none } else { values[@value] },
    release: releases[@release],
    set: ["A", "A", "B", "C", "", ""][@set],
    institution: if @place % 2 == 0 { "Mill Museum" } else { "Other" },
    city: if @place < 4 { "Leeds" } else { "Ghent" },
  )

  entry.details.is_flat = @is_flat
  match @bulk {
    2 => sized(entry, 130, 180, 150)
    3 => weighing(entry, 480)
    5 => sized(entry, 135, 10, 10)
    else => entry
  }
}

// This goes by the numbers in `Sketch.entry`, and uses none of the planner's own arithmetic.
fn should_ship(artwork: Artwork, all: [Artwork]) -> Bool {
  fellows = all.filter(
    other => other.id == artwork.id or (other.set is not none and other.set == artwork.set)
  )
  fellows.all(other => other.details.value is not none)
    and artwork.details.value != 5_000_001
    and (artwork.details.height != 135 or artwork.details.is_flat)
}

test "whatever can be shipped is shipped" (sketches: List<Sketch>) {
  entered = project_of(sketches.map(sketch => sketch.entry()))
  shipped =
    make(entered).shipments.flat_map(shipment => shipment.pieces().map(piece => piece.artwork.id))
  expected = entered.artworks.filter(artwork => should_ship(artwork, entered.artworks))
  expect shipped.sorted() == expected.map(artwork => artwork.id)
}

test "a set is only parted by a limit that its own objects break" (sketches: List<Sketch>) {
  entered = project_of(sketches.map(sketch => sketch.entry()))
  for parting in make(entered).partings {
    members = parting.overload.crates.flat_map(crate => crate.pieces.map(piece => piece.artwork))
    expect members.all(member => member.set == parting.set and entered.artworks.has(member))
    expect Set.of(members.map(member => member.id)).size == members.size
    expect parting.overload.limits == entered.terms.limits
    if parting.overload.breach == :cities {
      expect Set.of(members.map(member => entered.city_of(member))).size > 1
    }
  }
}

test "a parted set's first reason is about all of it, and a whole set has none" (
  sketches: List<Sketch>,
) {
  expect_reasons_only_if_parted(project_of(sketches.map(sketch => sketch.entry())))
}

fn expect_reasons_only_if_parted(entered: Project) {
  plan = make(entered)
  for name in entered.set_names() {
    carriers = plan.shipments.count(it => it.pieces().any(piece => piece.artwork.set == name))
    is_left = plan.unresolved.any(entry => entry.artwork.set == name)
    if plan.partings.first_where(parting => parting.set == name) is some(first) {
      size = entered.artworks.count(artwork => artwork.set == name)
      expect first.overload.crates.sum(crate => crate.pieces.size) == size
      expect carriers > 1 or is_left
    } else {
      expect carriers + Int(is_left) == 1
    }
  }
}

test "an object that's in no set never waits too long" (sketches: List<Sketch>) {
  for shipment in plan_for(sketches.map(sketch => sketch.entry())).shipments {
    for piece in shipment.pieces() {
      if piece.artwork.set is none {
        expect 14 <= time.days_between(piece.release, shipment.leaves) <= 74
      }
    }
  }
}

// The heaviest shipment is a little less than the set would weigh if there were no limit.
fn barely_over(entries: [Entry], excess: Int) -> Project {
  var entered = project_of(entries)
  weight = total_weight(make(entered).shipments[0].crates)
  entered.terms.limits.shipment_weight = weight - excess
  entered
}

test "a set that's barely too heavy has a reason only if it's parted" (seed: u32) {
  var rng = random.new(seed)
  for size in 2..=10 {
    expect_reasons_only_if_parted(barely_over(assorted_set(size, edit rng), 1 + rng.below(2)))
  }
}

test "the order of entry doesn't decide how a set is divided" (seed: u32) {
  var rng = random.new(seed)
  for size in 2..=10 {
    var entries = assorted_set(size, edit rng)
    entered = barely_over(entries, 1)
    rng.shuffle(edit entries)
    var shuffled = project_of(entries)
    shuffled.terms = entered.terms
    expect make(shuffled).loads() == make(entered).loads()
  }
}
