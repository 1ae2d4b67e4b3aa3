// Anything at all is tried on a budget that has bookings, and kept unless there's an obstacle.
import json
import random
import ./arrangements { Arrangement, arrange }
import ./breaches { total_volume, total_weight }
import ./budget { Consignment }
import ./pieces { Extent }
import ./plan { make }
import ./project { Entry, from_json }
import ./samples { booked, consignments_of, day, lying_flat, plaque, project_of, sized, weighing }
import ./terms { Material }
import ./units { Length, Value }

type Step = book | cancel | add | remove | change_object | change_limits | change_packing | reopen

const values: List<Value> = [1, 400_000, 1_500_000, 2_500_000, 5_000_000]
const days: List<Text> = ["1900-01-01", "2027-03-01", "2027-03-02", "2027-06-01", "2200-12-31"]
const heights: List<Length> = [39.5, 40, 41, 120]

fn any_entry(edit rng: random.Rng) -> Entry {
  var entry = plaque(
    "Object",
    value: if rng.below(12) == 0 { none } else { values[rng.below(values.size)] },
    release: days[rng.below(days.size)],
    set: ["A", "B", "", ""][rng.below(4)],
    institution: if rng.below(3) == 0 { "Other" } else { "Mill Museum" },
    city: if rng.below(4) == 0 { "Ghent" } else { "Leeds" },
  )

  entry.details.is_flat = rng.below(3) == 0
  if rng.below(5) == 0 { sized(entry, 74, 84, 84) } else { entry }
}

// Changes one thing about an object.
fn varied(take was: Entry, edit rng: random.Rng) -> Entry {
  var entry = was
  other = any_entry(edit rng)
  match rng.below(11) {
    0 => entry.details.height = heights[rng.below(heights.size)]
    1 => (entry.details.width, entry.details.depth) = (entry.details.depth, entry.details.width)
    2 => entry = weighing(entry, if rng.below(2) == 0 { 10 } else { 10.01 })
    3 => entry.details.material = if rng.below(2) == 0 { Material.metal } else { :beadwork }
    4 => entry.institution = other.institution
    5 => entry.city = other.city
    6 => entry.details.value = other.details.value
    7 => entry.details.release = other.details.release
    8 | 9 => entry.details.is_flat = not entry.details.is_flat
    else => (entry.details.title, entry.set) = ("Renamed", other.set)
  }

  entry
}

fn try_step(edit entered: Project, step: Step, edit rng: random.Rng) {
  chosen = copy entered.artworks[rng.below(entered.artworks.size)]
  match step {
    :add => entered.add(any_entry(edit rng))
    :remove => if entered.artworks.size > 1 { entered.remove([chosen.id]) }
    :change_object => entered.update(chosen.id, varied(entered.entry(chosen), edit rng))
    :change_limits => match rng.below(7) {
      0 => entered.terms.limits.value = values[2 + rng.below(3)]
      1 => entered.terms.limits.crate_length = 45 + 60 * rng.below(3)
      2 => entered.terms.limits.crate_width = 26 + 80 * rng.below(3)
      3 => entered.terms.limits.crate_height = 66 + 40 * rng.below(3)
      4 => entered.terms.limits.crate_weight = 22 + 40 * rng.below(3)
      5 => entered.terms.limits.shipment_weight = 22 + 100 * rng.below(3)
      else => entered.terms.limits.shipment_volume = 1 + rng.below(3)
    }
    :change_packing => {
      entered.terms.packing.padding.metal = 1 + rng.below(12)
      entered.terms.packing.most_in_a_crate = 1 + rng.below(4)
      entered.terms.timing.days_to_pack = 20 * rng.below(3)
    }
    :cancel => if entered.bookings.first() is some(first) { entered.cancel(copy first) }
    :reopen => entered = entered.with_new_ids(rng.below(1000))
    :book => {
      opened = rng.choice(consignments_of(entered)) else return
      wanted = Arrangement { day: day(days[rng.below(days.size)]) }
      is_early = opened.shipment.pieces().any(piece => piece.release > wanted.day)
      arrange(edit entered, opened, wanted) catch _ {
        expect is_early
        return
      }

      expect not is_early
      expect booked_in(entered).any(
        it => it.name == opened.name
          and it.shipment.crates == opened.shipment.crates
          and it.shipment.leaves == wanted.day
      )
    }
  }
}

fn booked_in(entered: Project) -> List<Consignment> {
  consignments_of(entered).filter(it => it.shipment.booking is not none)
}

// The inside that a crate would need, with its objects flat or upright as they are after a change.
fn inside_needed(crate: Crate, after: Project) -> Extent {
  var inside = Extent { width: 0, depth: 0, height: 0 }
  for piece in crate.pieces {
    now = after.artwork(piece.artwork.id)?.details else panic("it's still there")
    var sides = [now.height, now.width, now.depth].map(
      side => (side else panic("it's measured")).units.ceil_div(10) + 2 * piece.foam
    )
    if now.is_flat { sides.sort() }
    inside.height = max(inside.height, sides[0])
    inside.width = max(inside.width, max(sides[1], sides[2]))
    inside.depth += min(sides[1], sides[2])
  }

  inside
}

// A plain reading of README.md's list of the changes that would break a booking. The shipment is as
// it was before the change.
fn is_broken(shipment: Shipment, before: Project, after: Project) -> Bool {
  var value = 0
  for piece in shipment.pieces() {
    was = before.entry(piece.artwork)
    now = after.entry(after.artwork(piece.artwork.id) else return true)
    value += now.details.value else return true
    (a, b) = (was.details, now.details)
    if (b.release else return true) > shipment.leaves
        or (a.height, a.width, a.depth, a.weight) != (b.height, b.width, b.depth, b.weight)
        or (a.material, was.institution, was.city) != (b.material, now.institution, now.city) {
      return true
    }
  }

  limits = after.terms.limits
  value > limits.value
    or shipment.crates.any(crate => inside_needed(crate, after) != crate.inside)
    or total_weight(shipment.crates) > limits.shipment_weight
    or total_volume(shipment.crates) > limits.shipment_volume * 1_000_000
    or shipment.crates.any(crate => {
      size = crate.outside()
      crate.weight() > limits.crate_weight
        or size.height > limits.crate_height
        or ((size.width > limits.crate_length or size.depth > limits.crate_width)
          and (size.depth > limits.crate_length or size.width > limits.crate_width))
    })
}

// What a packing list that has been sent says. Objects go by position, since ids can be redrawn.
fn sent_lists(entered: Project, has_places: Bool) -> List<Text> {
  booked_in(entered)
    .map(it => {
      crates = it.shipment.crates.map(crate => {
        size = crate.outside()
        objects = crate.pieces.map(piece => {
          place = entered.artworks.find(piece.artwork) else panic("it's one of the objects")
          "{if has_places { place } else { piece.artwork.id }}"
        })

        "{size.width} × {size.depth} × {size.height}, {crate.weight()} kg: {objects.join(" ")}"
      })

      "{it.name} on {it.shipment.leaves}: {crates.join("; ")}"
    })
    .sorted()
}

// The unbooked shipments and the unresolved objects are those of a budget that has no others.
fn expect_rest_planned_alone(entered: Project) {
  var rest = copy entered
  for booking in entered.bookings {
    rest.cancel(booking)
    rest.remove(booking.objects().map(it => it.id))
  }

  (plan, alone) = (make(entered), make(rest))
  expect plan.shipments.filter(it => it.booking is none) == alone.shipments
  expect plan.unresolved == alone.unresolved
  expect alone.partings.all(parting => plan.partings.has(parting))
}

fn expect_lowest_numbers(entered: Project) {
  for city in entered.cities {
    local = consignments_of(entered).filter(it => it.shipment.city == city.id)
    taken = entered.bookings.filter(it => it.city == city.id).map(it => it.number)
    free = List.filled_by(local.size, at => at + 1).filter(number => not taken.has(number))
    planned = local.filter(it => it.shipment.booking is none).map(it => it.number)
    expect planned == free[..planned.size]
  }
}

// A limit that parts a set when nothing is booked is still given, unless a booking has all it's
// about.
fn expect_limits_still_given(entered: Project) {
  var unbooked = copy entered
  for booking in entered.bookings { unbooked.cancel(booking) }
  plan = make(entered)
  for parting in make(unbooked).partings {
    if not plan.shipments.any(it => it.carries_all(parting.overload.crates)) {
      expect plan.partings.has(parting)
    }
  }
}

test "a change is refused just when it would break a booking, and no other disturbs one" (
  seed: u32,
) {
  var rng = random.new(seed)
  var entered = project_of(List.filled_by(7, _ => any_entry(edit rng)))
  for at in 0..24 {
    step = if at < 3 { Step.book } else { Step.all[rng.below(Step.all.size)] }
    var next = copy entered
    try_step(edit next, step, edit rng)
    is_refused = not obstacles_in(next).is_empty()
    expect is_refused
      == (step is not (:cancel | :reopen)
        and booked_in(entered).any(it => is_broken(it.shipment, entered, next)))
    if is_refused { continue }

    (was, now) = (sent_lists(entered, step == :reopen), sent_lists(next, step == :reopen))
    expect was.count(list => not now.has(list)) <= Int(step is :book | :cancel)
    expect now.count(list => not was.has(list)) <= Int(step is :book)
    entered = next
  }

  expect_rest_planned_alone(entered)
  expect_lowest_numbers(entered)
  expect_limits_still_given(entered)
  expect from_json(json.encode(entered)) == entered
}

test "a booked object can be turned in a shared crate that's no different for it" {
  // The bell's slot is 20 cm deep either way up, and the plaque's is wider and taller.
  bell = sized(plaque("Bell"), 13, 10, 10)
  (was, now) = each((bell, lying_flat(bell)), (lying_flat(bell), bell))
  var entered = booked(project_of([sized(plaque("A"), 14, 14, 10), was]), "Leeds 1", "2027-03-01")
  sent = sent_lists(entered, false)
  expect sent == ["Leeds 1 on 2027-03-01: 30 × 46 × 40, 29 kg: 1 2"]
  entered.update(2, now)
  expect obstacles_in(entered).is_empty() and sent_lists(entered, false) == sent
  expect from_json(json.encode(entered)) == entered
}

test "a file isn't read if an object that it lays flat would resize a booked crate" {
  var entered = booked(project_of([plaque("A")]), "Leeds 1", "2027-03-01")
  entered.update(1, lying_flat(plaque("A")))
  expect from_json(json.encode(entered)) is none
}

test "a budget from before lying flat opens with everything upright, and as it was booked" {
  entered = booked(project_of([plaque("A")]), "Leeds 1", "2027-03-01")
  older = json.encode(entered).replace(`,"is_flat":false`, "").replace(`,"was_flat":false`, "")
  expect not older.contains("flat") and from_json(older) == entered
}
