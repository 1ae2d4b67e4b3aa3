// Decides which object each row of a spreadsheet is for, among rows and objects that all have one
// number, or one title and no number. The order of the rows says nothing, since lists get sorted.
import ./catalogue { Column }

// Each cell is written in a standard way, so that they can be compared. A row has no blank ones.
pub type Cells = Map<Column, Text>

pub type Match =
  | known(Int)  // It's for the object at this position.
  | new         // Every object has another row.
  | unsure      // A guess could overwrite the wrong object.

pub fn match_up(rows: [Cells], objects: [Cells]) -> List<Match> {
  if rows.size == 1 and objects.size == 1 { return [:known(0)] }

  // A row may only change an object that it alone describes, and only if it describes no other.
  var found = List<Int?>(), is_taken = List.filled(objects.size, false)
  for row in rows {
    at = sole(objects, object => describes(row, object))
    if at is some(it) and sole(rows, other => describes(other, objects[it])) is not none {
      is_taken[it] = true
      found.push(it)
    } else {
      found.push(none)
    }
  }

  // Twins can't be told apart, but it doesn't matter which is which if their rows change nothing.
  for number, row in rows {
    if found[number] is not none { continue }
    for at, object in objects {
      if is_taken[at] or not changes_nothing(row, object) { continue }
      (found[number], is_taken[at]) = (some(at), true)
      break
    }
  }

  var unlisted = List<Cells>()
  for at, object in objects {
    if not is_taken[at] { unlisted.push(object) }
  }

  List.filled_by(rows.size, number => match found[number] {
    some(_) if unlisted.any(object => describes(rows[number], object)) => :unsure
    some(at) => :known(at)
    none => if unlisted.is_empty() { :new } else { :unsure }
  })
}

// The object has the title and whichever measurements the row gives.
fn describes(row: Cells, object: Cells) -> Bool {
  row.all(
    (column, text) => column is not (:title | :height | :width | :depth)
      or object.get(column) == text
  )
}

fn changes_nothing(row: Cells, object: Cells) -> Bool {
  row.all((column, text) => object.get(column) == text)
}

// The position of the one item that fits. It's none if there are several, or none.
fn sole(items: [Cells], fits: fn(Cells) -> Bool) -> Size? {
  first = try items.find_where(fits)
  if items[first + 1..].any(fits) { none } else { first }
}
