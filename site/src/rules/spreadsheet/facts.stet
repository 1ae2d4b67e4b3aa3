// What a row or an object says about an artwork, in a form that can be compared.
import unicode
import ../project { Entry }
import ../units { Length }
import ./columns { Column, cell_text }

// The title and the measurements are what tell one namesake from another.
pub type Facts {
  title: Text,
  height: Length?,
  width: Length?,
  depth: Length?,
  // Every detail that's given, including those above. Each is written in one standard way.
  cells: Map<Column, Text>,
}

// `given` has the columns that count. An entry always has a form and a material, but a row needn't.
pub fn Facts.of(entry: Entry, given: [Column]) -> Facts {
  var cells = Map<Column, Text>()
  for column in given {
    text = standard_text(entry, column)
    if not text.is_empty() { cells[column] = text }
  }

  details = entry.details
  title = cells.get(:title) else ""
  Facts { title, height: details.height, width: details.width, depth: details.depth, cells }
}

// Capitals don't count in a name. Any other detail is only ever written one way.
fn standard_text(entry: Entry, column: Column) -> Text {
  text = cell_text(entry, column)
  if column is :title | :number | :institution | :city | :set {
    unicode.name_key(text)
  } else {
    text
  }
}

type Side = height | width | depth

fn Facts.length(self, side: Side) -> Length? {
  match side {
    :height => @height
    :width => @width
    :depth => @depth
  }
}

fn Facts.gives(self, side: Side) -> Bool { @length(side) is not none }

// An object can agree with a row in three ways, each stricter than the last. All need one title.

// No measurement differs where both give it, so the row may fill in one that's missing.
pub fn Facts.allows_measurements_in(self, row: Facts) -> Bool {
  @title == row.title
    and Side.all.all(
      side => not row.gives(side) or not @gives(side) or @length(side) == row.length(side)
    )
}

// The object already has each measurement that the row gives, though other details may differ.
// README.md then says that the row fits it.
pub fn Facts.has_measurements_in(self, row: Facts) -> Bool {
  @title == row.title
    and Side.all.all(side => not row.gives(side) or @length(side) == row.length(side))
}

// The object already has every detail that the row gives, so the row would change nothing.
pub fn Facts.has_everything_in(self, row: Facts) -> Bool {
  row.cells.all((column, text) => @cells.get(column) == text)
}

// The row shares every measurement with the object that the other does, and at least one more.
pub fn is_closer(row: Facts, other: Facts, object: Facts) -> Bool {
  object.allows_measurements_in(row)
    and Side.all.any(side => shares(row, object, side) and not shares(other, object, side))
    and Side.all.all(side => shares(row, object, side) or not shares(other, object, side))
}

// A row that can't be for the object shares nothing with it.
fn shares(row: Facts, object: Facts, side: Side) -> Bool {
  row.gives(side) and object.gives(side) and object.allows_measurements_in(row)
}

// Of the details that the object has, the row gives each that the other does.
pub fn covers(row: Facts, other: Facts, object: Facts) -> Bool {
  other.cells.all((column, _) => row.cells.has(column) or not object.cells.has(column))
}

// Sorting by this puts the most measurements first, and then the most details. Ties go by the
// cells' text, so that the order depends on nothing but what's said.
pub fn Facts.fullest_first(self) -> (Int, Int, List<Text>) {
  texts = Column.all.map(column => Text(@cells.get(column) else ""))
  (-Side.all.count(side => @gives(side)), -@cells.size, texts)
}
