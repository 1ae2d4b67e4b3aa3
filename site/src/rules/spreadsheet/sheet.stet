// Splits a CSV file into rows, and puts each cell under its column.
import csv
import unicode
import ../artworks { Details }
import ../project { Entry }
import ../units { Name }
import ./columns { Column, column_headed, with_cell }
import ./facts { Facts }
import ./problems { Fault, ImportRefusal, Problem, refusal_of }

pub data Sheet {
  rows: List<Row> = [],
  // Why any other row that isn't blank was left out.
  problems: List<Problem> = [],
  // The headings of the columns that weren't used.
  ignored: List<Text>,
}

pub data Row {
  // It's the number that a spreadsheet shows beside the row, which counts blank lines too.
  number: Int,
  // The cells that aren't blank, as they were written.
  cells: Map<Column, Text>,
  // The object that the row gives by itself, without the cells in the unreadable columns.
  entry: Entry,
  unreadable: List<Column>,
}

// A row of the file, before the headings have given its cells a meaning.
data Line { number: Int, cells: List<Text> }

// It only fails if the file as a whole can't be read. `symbol` is that of the budget's currency.
pub fn read_sheet(text: Str, symbol: Str) -> Sheet fails ImportRefusal {
  lines = lines_of(text) catch error { fail refusal_of(none, [:not_csv(error)]) }
  headings = lines.first()?.cells else fail refusal_of(none, [:empty_file])
  columns = headings.map(heading => column_headed(heading))
  check_columns(columns)

  var sheet = Sheet { ignored: unused_columns(headings, lines[1..]) }
  unended = if text.ends_with("\n") or text.ends_with("\r") { none } else { lines.last()?.number }
  for line in lines[1..] {
    row = row_of(line, columns, line.number == unended, symbol) catch refusal {
      sheet.problems.append(refusal.problems)
      continue
    }

    if row is some(it) { sheet.rows.push(it) }
  }

  sheet
}

fn lines_of(text: Str) -> List<Line> {
  var reader = csv.reader(text, separator_in(text)), lines = List<Line>()
  while reader.next() {
    lines.push(Line { number: reader.row_number, cells: reader.row })
  }

  lines
}

// The headings decide, since a guess from the rows would depend on what's in them, and their order.
fn separator_in(text: Str) -> csv.Separator {
  separators: List<csv.Separator> = [',', ';', '\t', '|']
  for separator in separators {
    var reader = csv.reader(text, separator)
    _ = reader.next() catch _ { continue }
    if reader.row.any(heading => column_headed(heading) == Column.title) { return separator }
  }

  // The file will be refused, and a guess helps to say what else is wrong with it.
  csv.guess_separator(text)
}

fn check_columns(columns: [Column?]) {
  var faults = List<Fault>()
  for column in Column.all {
    count = columns.count(found => found == column)
    if count > 1 { faults.push(:repeated_column(column)) }
    if count == 0 and column is :title | :institution | :city {
      faults.push(:missing_column(column))
    }
  }

  if not faults.is_empty() { fail refusal_of(none, faults) }
}

// Spreadsheets often save empty columns, so one that has no heading only counts if it's filled in.
fn unused_columns(headings: [Text], lines: [Line]) -> List<Text> {
  var names = List<Text>()
  for at, heading in headings {
    if not heading.is_blank() {
      if column_headed(heading) is none { names.push(heading) }
    } else if lines.any(line => at < line.cells.size and not line.cells[at].is_blank()) {
      names.push("column {at + 1} (no heading)")
    }
  }

  names
}

// It's none if the line is blank. One that's unended is the file's last, and has no line break.
fn row_of(line: Line, columns: [Column?], is_unended: Bool, symbol: Str) -> Row? {
  // Its last cell could be half of a figure, such as 65000 for 6500000.
  if is_unended and line.cells.size < columns.size { fail refusal_of(line.number, [:cut_short]) }

  cells = cells_by_column(line, columns)
  if cells.is_empty() { return none }
  title = name_in(cells, :title, line.number)
  named = Entry {
    details: Details { title, number: cells.get(:number) else "" },
    institution: name_in(cells, :institution, line.number),
    city: name_in(cells, :city, line.number),
  }

  (entry, unreadable) = with_cells(named, cells, symbol)
  Row { number: line.number, cells, entry, unreadable }
}

fn cells_by_column(line: Line, columns: [Column?]) -> Map<Column, Text> {
  var cells = Map<Column, Text>()
  for at, cell in line.cells {
    text = unicode.trim(csv.unescape_formula(cell))
    if text.is_empty() { continue }

    // An unquoted 1,200,000 spills over in this way, and would otherwise be read as 1.
    if at >= columns.size { fail refusal_of(line.number, [:extra_cells]) }
    if columns[at] is some(column) { cells[column] = text }
  }

  cells
}

fn name_in(cells: Map<Column, Text>, column: Column, row: Int) -> Name {
  Name.of(cells.get(column) else "") else fail refusal_of(row, [:blank_cell(column)])
}

// A cell that can't be read is left out here, and is reported when the row is taken.
pub fn Row.facts(self) -> Facts {
  Facts.of(@entry, @cells.keys().filter(column => not @unreadable.has(column)))
}

pub fn Row.as_new_object(self) -> Entry fails ImportRefusal {
  // Any other detail can wait on the unresolved list, but a guess at this one would go unnoticed.
  var faults = @cell_faults()
  if not @cells.has(:material) { faults.insert(0, :no_material) }
  if not faults.is_empty() { fail refusal_of(@number, faults) }
  @entry
}

// The object as it would be with this row's cells. A blank one erases nothing.
pub fn Row.written_over(self, take known: Entry, symbol: Str) -> Entry fails ImportRefusal {
  claim if succeeds { result.details.number == known.details.number }

  if not @unreadable.is_empty() { fail refusal_of(@number, @cell_faults()) }
  with_cells(known, @cells, symbol).0
}

fn Row.cell_faults(self) -> List<Fault> {
  @unreadable.map(column => :unreadable_cell(column, @cells[column]))
}

// Puts in each cell that can be read, and returns the columns of those that can't.
fn with_cells(take start: Entry, cells: Map<Column, Text>, symbol: Str) -> (Entry, List<Column>) {
  claim result.0.details.number == start.details.number

  var entry = start, unreadable = List<Column>()
  for column, text in cells {
    if with_cell(entry, column, text, symbol) is some(next) {
      entry = next
    } else {
      unreadable.push(column)
    }
  }

  (entry, unreadable)
}
