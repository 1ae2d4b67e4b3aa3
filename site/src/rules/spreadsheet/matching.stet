// Decides which object each row of a spreadsheet is for, among rows and objects that all have one
// number, or one title and no number. The order of the rows says nothing, since lists get sorted.
import ./columns { Column }

// Each cell is written in a standard way, so that they can be compared. None is blank.
pub type Cells = Map<Column, Text>

pub type Match =
  | known(Int)  // It's for the object at this position.
  | new         // Every object has another row.
  | unsure      // A guess could overwrite the wrong object.

const sides: List<Column> = [:height, :width, :depth]

pub fn match_up(rows: [Cells], objects: [Cells]) -> List<Match> {
  if rows.size == 1 and objects.size == 1 { return [:known(0)] }

  // A row that describes a lone object gives way to a closer one, even one that adds a measurement.
  if objects is [only] and rows.any(row => describes(row, only)) {
    if rows.find_where(row => is_closest(row, rows, only, _ => true)) is some(own) {
      return List.filled_by(rows.size, number => if number == own { :known(0) } else { :new })
    }
  }

  // A row may only change an object if it describes no other, and is the closest that describes it.
  var found = List<Int?>.filled(rows.size, none), own_rows = List<Int?>.filled(objects.size, none)
  for number, row in rows {
    at = sole(objects, object => describes(row, object)) else continue
    if is_closest(row, rows, objects[at], other => describes(other, objects[at])) {
      (found[number], own_rows[at]) = (some(at), some(number))
    }
  }

  // Twins can't be told apart, but it doesn't matter which is which if their rows change nothing.
  for number in fullest_first(rows) {
    if found[number] is not none { continue }
    for at, object in objects {
      if own_rows[at] is not none or not changes_nothing(rows[number], object) { continue }
      (found[number], own_rows[at]) = (some(at), some(number))
      break
    }
  }

  var unlisted = List<Cells>(), listed = List<(Cells, Cells)>()
  for at, object in objects {
    if own_rows[at] is some(own) { listed.push((object, rows[own])) } else { unlisted.push(object) }
  }

  List.filled_by(rows.size, number => match found[number] {
    some(_) if unlisted.any(object => describes(rows[number], object)) => :unsure
    some(at) => :known(at)
    none if not unlisted.is_empty() => :unsure
    none if listed.any(((object, own)) => is_rival(rows[number], own, object)) => :unsure
    none => :new
  })
}

// The rows' positions, in an order that depends only on what they say. A row that says little fits
// many objects, so it has to choose after those that say more.
fn fullest_first(rows: [Cells]) -> List<Int> {
  ranks = rows.map(
    row => (
      -sides.count(side => row.has(side)),
      -row.size,
      Column.all.map(column => Text(row.get(column) else "")),
    )
  )
  List.filled_by(rows.size, number => number).sorted_by(number => ranks[number])
}

// Whether a row that's left over could as well be the object's as the row that it was given.
fn is_rival(row: Cells, own: Cells, object: Cells) -> Bool {
  if not could_be(row, object) or row == own { return false }
  if is_closer(row, own, object) { return true }
  if not describes(row, object) or is_closer(own, row, object) { return false }

  // The measurements don't decide. There's still no doubt if the object's own row is all of it, as
  // in an export, or if this row differs, and overlaps the object only where its own row does too.
  if own == object { return false }
  changes_nothing(row, object) or row.any((column, _) => object.has(column) and not own.has(column))
}

// The row is closer to the object than every other that counts. No row is closer than itself.
fn is_closest(row: Cells, rows: [Cells], object: Cells, counts: fn(Cells) -> Bool) -> Bool {
  sole(rows, other => counts(other) and not is_closer(row, other, object)) is not none
}

// The row shares every measurement with the object that the other does, and at least one more.
fn is_closer(row: Cells, other: Cells, object: Cells) -> Bool {
  (ours, theirs) = (shared_sides(row, object), shared_sides(other, object))
  ours != theirs and (ours & theirs) == theirs
}

// It has a bit for each measurement that both give, unless the row can't be for that object.
fn shared_sides(row: Cells, object: Cells) -> Int {
  if not could_be(row, object) { return 0 }
  var bits = 0
  for side in sides { bits = 2 * bits + Int(row.has(side) and object.has(side)) }
  bits
}

// They have one title, and no measurement differs where both give it.
pub fn could_be(row: Cells, object: Cells) -> Bool {
  row.get(:title) == object.get(:title)
    and sides.all(
      side => not row.has(side) or not object.has(side) or row.get(side) == object.get(side)
    )
}

// The object has the title and whichever measurements the row gives.
fn describes(row: Cells, object: Cells) -> Bool {
  row.all(
    (column, text) => column is not (:title | :height | :width | :depth)
      or object.get(column) == text
  )
}

fn changes_nothing(row: Cells, object: Cells) -> Bool {
  row.all((column, text) => object.get(column) == text)
}

// The position of the one item that fits. It's none if there are several, or none.
fn sole(items: [Cells], fits: fn(Cells) -> Bool) -> Size? {
  first = try items.find_where(fits)
  if items[first + 1..].any(fits) { none } else { first }
}
