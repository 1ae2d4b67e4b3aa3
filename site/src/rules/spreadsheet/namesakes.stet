// Pairs rows with objects, where they all have one number, or one title and no number. The steps
// are those under "Namesakes" in README.md. The rows' order says nothing, since lists get sorted.
import ./facts { Facts, covers, is_closer }

pub data ListedRow { number: Int, facts: Facts }

pub data KnownObject { id: Int, facts: Facts }

pub type Match =
  | known(id: Int)
  | new     // Every object has another row.
  | unsure  // A guess could change the wrong object, or add one twice.

// An object, and the row that's taken to be its own.
data Pair { row: ListedRow, object: KnownObject }

// Returns each row's match, by the row's number.
pub fn match_up(rows: [ListedRow], objects: [KnownObject]) -> Map<Int, Match> {
  var pairs = closest_pairs(rows, objects)
  pairs.append(unchanged_pairs(rows_left(rows, pairs), objects_left(objects, pairs)))

  // Step 3: a row is only trusted if it couldn't as well be for an object that has no row, and one
  // that's left over is only new if every object has a row with a better right to it.
  unlisted = objects_left(objects, pairs)
  var matches = Map<Int, Match>()
  for pair in pairs {
    is_in_doubt = unlisted.any(object => object.facts.has_measurements_in(pair.row.facts))
    matches[pair.row.number] = if is_in_doubt { :unsure } else { :known(pair.object.id) }
  }

  for row in rows_left(rows, pairs) {
    is_in_doubt = not unlisted.is_empty()
      or pairs.any(pair => is_rival(row.facts, pair.row.facts, pair.object.facts))
    matches[row.number] = if is_in_doubt { :unsure } else { :new }
  }

  matches
}

// Step 1: each object takes the closest of the rows that fit it, if that row fits no other object.
// Only a row that's paired here can change its object.
fn closest_pairs(rows: [ListedRow], objects: [KnownObject]) -> List<Pair> {
  if objects is [object] and row_for_lone(object.facts, rows) is some(row) {
    return [Pair { row, object }]
  }

  rows.filter_map(row => {
    object = try only_object_fitted(row.facts, objects)
    is_closest = rows.all(
      other => other.number == row.number
        or not object.facts.has_measurements_in(other.facts)
        or is_closer(row.facts, other.facts, object.facts)
    )

    if is_closest { Pair { row, object } } else { none }
  })
}

// A lone object takes a lone row, whatever it says. And if any row fits it, it takes the closest of
// all the rows, even one that adds a measurement.
fn row_for_lone(object: Facts, rows: [ListedRow]) -> read ListedRow? {
  if rows.size > 1 and not rows.any(row => object.has_measurements_in(row.facts)) { return none }
  rows.first_where(
    row => rows.all(
      other => other.number == row.number or is_closer(row.facts, other.facts, object)
    )
  )
}

// It's none if the row fits several objects, or none.
fn only_object_fitted(row: Facts, objects: [KnownObject]) -> read KnownObject? {
  at = try objects.find_where(object => object.facts.has_measurements_in(row))
  if objects[at + 1..].any(object => object.facts.has_measurements_in(row)) { return none }
  objects[at]
}

// Step 2: twins can't be told apart, but it doesn't matter which is which if their rows change
// nothing. A row that says little fits many objects, so it chooses after those that say more.
fn unchanged_pairs(rows: [ListedRow], take objects: List<KnownObject>) -> List<Pair> {
  var pairs = List<Pair>(), waiting = objects
  if waiting.is_empty() { return pairs }
  for row in rows.sorted_by(row => row.facts.fullest_first()) {
    at = waiting.find_where(object => object.facts.has_everything_in(row.facts)) else continue
    pairs.push(Pair { row, object: waiting.remove(at) })
  }

  pairs
}

// Whether a row that's left over has as good a right to an object as its own row has. It doesn't
// matter which is which if they say the same.
fn is_rival(row: Facts, own: Facts, object: Facts) -> Bool {
  if not object.allows_measurements_in(row) or row == own { return false }
  is_tied = object.has_measurements_in(row) and not is_closer(own, row, object)
  is_closer(row, own, object) or (is_tied and not wins_tie(own, row, object))
}

// An object's own row can only be tied if it's from step 2, and so changes nothing. It wins if it's
// all of the object, as in an export, or if the other would change something and confirms no more.
fn wins_tie(own: Facts, other: Facts, object: Facts) -> Bool {
  own == object or (covers(own, other, object) and not object.has_everything_in(other))
}

fn rows_left(rows: [ListedRow], pairs: [Pair]) -> List<ListedRow> {
  paired = Set.of(pairs.map(pair => pair.row.number))
  rows.filter(row => not paired.has(row.number))
}

fn objects_left(objects: [KnownObject], pairs: [Pair]) -> List<KnownObject> {
  paired = Set.of(pairs.map(pair => pair.object.id))
  objects.filter(object => not paired.has(object.id))
}
