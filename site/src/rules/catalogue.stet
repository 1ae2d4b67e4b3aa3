// The list of objects as a spreadsheet, in both directions.
import csv
import unicode
import ./artworks { Artwork, Details, Form }
import ./cells { read_amount, read_date }
import ./project { Entry, Project, is_same_name }
import ./terms { Material }
import ./units { Day, Hundredths, Length, Name, Tenths, Value, Weight }

pub table Column | heading: Str   | wanted: Str {
  title          | "Title"        | "a title"
  number         | "Number"       | "an accession number"
  institution    | "Institution"  | "an institution"
  city           | "City"         | "a city"
  set            | "Set"          | "a set's name"
  form           | "Form"         | "a form such as plaque, head, figure, tusk or other"
  material       | "Material"     | "brass, iron, ivory, wood, terracotta, beads or textile"
  height         | "Height cm"    | "0.1 to 2000 cm, to one decimal place"
  width          | "Width cm"     | "0.1 to 2000 cm, to one decimal place"
  depth          | "Depth cm"     | "0.1 to 2000 cm, to one decimal place"
  weight         | "Weight kg"    | "0.01 to 20000 kg, to two decimal places"
  value          | "Value"        | "a whole amount in the budget's currency"
  release        | "Release date" | "a date such as 2027-03-04 or 4 March 2027"
}

pub data Imported {
  project: Project,
  added: Int = 0,
  updated: Int = 0,
  // The headings of the columns that weren't used.
  ignored: List<Text> = [],
  // The rows that have no number, and were added though they repeat an earlier row's title.
  namesakes: List<Int> = [],
}

pub data Rejected { problems: List<Text> }

// A row's cells, without the blank ones.
type Row = Map<Column, Text>

pub fn write(entered: Project) -> Text {
  var out = csv.Writer.for_people(',')
  out.write_row(Column.all.map(column => "{column.heading}"))
  for artwork in entered.artworks {
    entry = entered.entry(artwork)
    out.write_row(Column.all.map(column => cell_text(entry, column)))
  }

  out.take_text()
}

fn cell_text(entry: Entry, column: Column) -> Text {
  details = entry.details
  match column {
    :title => details.title
    :number => details.number
    :institution => entry.institution
    :city => entry.city
    :set => entry.set
    :form => details.form.label
    :material => details.material.label
    :height => details.height.map(it => "{it}") else ""
    :width => details.width.map(it => "{it}") else ""
    :depth => details.depth.map(it => "{it}") else ""
    :weight => details.weight.map(it => "{it}") else ""
    :value => details.value.map(it => "{it}") else ""
    :release => details.release.map(it => "{it}") else ""
  }
}

// Adds a spreadsheet's rows to a project. A row for an object that's already there updates it, and
// its blank cells erase nothing. If any row can't be read, none is taken.
pub fn read_into(before: Project, text: Str) -> Imported fails Rejected {
  rows = numbered_rows(text) catch problem {
    fail Rejected { problems: ["This isn't a CSV file that can be read: {problem}."] }
  }

  (_, headings) = rows.first() else fail Rejected { problems: ["The file is empty."] }
  columns = headings.map(heading => column_headed(heading))
  check_columns(columns)

  var imported = Imported {
    project: before,
    ignored: headings.filter(heading => not heading.is_blank() and column_headed(heading) is none),
  }

  var matching = Matching { unmatched: by_identity(before) }, problems = List<Text>()
  for (row_number, cells) in rows[1..] {
    _ = imported.take_row(row_of(columns, cells), row_number, edit matching) catch rejected {
      problems.append(rejected.problems.map(problem => "Row {row_number}: {problem}"))
    }
  }

  if not problems.is_empty() { fail Rejected { problems } }
  imported
}

// Each row has the number that a spreadsheet shows beside it, which counts blank lines too.
fn numbered_rows(text: Str) -> List<(Int, List<Text>)> {
  var reader = csv.reader(text, csv.guess_separator(text)), rows = List<(Int, List<Text>)>()
  while reader.next() { rows.push((reader.row_number, reader.row)) }
  rows
}

fn column_headed(heading: Str) -> Column? {
  plain = heading.replace("(", "").replace(")", "")
  Column.all.first_where(
    column => is_same_name(column.heading, plain) or is_same_name(column.name, plain)
  )
}

fn check_columns(columns: [Column?]) {
  var problems = List<Text>()
  for column in Column.all {
    count = columns.count(found => found == column)
    if count > 1 {
      problems.push("There's more than one “{column.heading}” column.")
    }

    if count == 0 and column is :title | :institution | :city {
      problems.push("There's no “{column.heading}” column.")
    }
  }

  if not problems.is_empty() { fail Rejected { problems } }
}

fn row_of(columns: [Column?], cells: [Text]) -> Row {
  var row = Row()
  for at, cell in cells {
    text = unicode.trim(csv.unescape_formula(cell))
    if text.is_empty() { continue }

    // An unquoted 1,200,000 spills over in this way, and would otherwise be read as 1.
    if at >= columns.size {
      fail Rejected { problems: ["it has more cells than there are columns."] }
    }

    if columns[at] is some(column) { row[column] = text }
  }

  row
}

// An object is known by its institution and its number, or by its title if it has no number.
type Identity = List<Text>

// The objects that no row has updated yet, and the first row that had each identity.
data Matching { unmatched: Map<Identity, List<Artwork>>, first_rows: Map<Identity, Int> = Map() }

fn identity(entry: Entry) -> Identity {
  number = entry.details.number
  title = if number.is_empty() { "{entry.details.title}" } else { "" }
  [
    unicode.name_key(entry.city),
    unicode.name_key(entry.institution),
    unicode.name_key(number),
    unicode.name_key(title),
  ]
}

// Whether more than one object has this one's city, institution and number.
pub fn is_number_repeated(entered: Project, entry: Entry) -> Bool {
  if unicode.trim(entry.details.number).is_empty() { return false }
  wanted = identity(entry)
  entered.artworks.count(artwork => identity(entered.entry(artwork)) == wanted) > 1
}

// Each list is in reverse, so that `pop` matches objects of one identity in their order.
fn by_identity(entered: Project) -> Map<Identity, List<Artwork>> {
  var found = Map<Identity, List<Artwork>>()
  for artwork in reverse entered.artworks {
    found.get_or_insert(identity(entered.entry(artwork)), []).push(artwork)
  }

  found
}

fn Imported.take_row(edit self, row: Row, row_number: Int, edit matching: Matching) {
  if row.is_empty() { return }
  symbol = copy @project.terms.currency.symbol
  named = Entry {
    details: Details { title: name_in(row, :title), number: row.get(:number) else "" },
    institution: name_in(row, :institution),
    city: name_in(row, :city),
  }

  first_row = copy matching.first_rows.get_or_insert(identity(named), row_number)
  if matching.unmatched.get_or_insert(identity(named), []).pop() is some(known) {
    @project.update(known.id, filled(@project.entry(known), row, symbol))
    @updated += 1
    return
  }

  // An object that's listed twice would be crated and insured twice. But many objects are called
  // just "Plaque", so a repeated title is only pointed out.
  if first_row != row_number {
    if row.has(:number) {
      fail Rejected { problems: ["it has the same institution and number as row {first_row}."] }
    }

    @namesakes.push(row_number)
  }

  @project.add(filled(named, row, symbol, is_new: true))
  @added += 1
}

fn name_in(row: Row, column: Column) -> Name {
  Name.of(row.get(column) else "") else fail Rejected { problems: ["it needs {column.wanted}."] }
}

fn filled(take start: Entry, row: Row, symbol: Str, is_new: Bool = false) -> Entry {
  var entry = start, problems = List<Text>()

  // Any other detail can wait on the unresolved list, but a guess at this one would go unnoticed.
  if is_new and not row.has(:material) {
    problems.push("it needs a material, which decides its padding and its permits.")
  }

  for column, text in row {
    if with_cell(entry, column, text, symbol) is some(next) {
      entry = next
    } else {
      problems.push("{column.heading} is “{text}”, but should be {column.wanted}.")
    }
  }

  if not problems.is_empty() { fail Rejected { problems } }
  entry
}

fn with_cell(take start: Entry, column: Column, text: Str, symbol: Str) -> Entry? {
  var entry = start
  edit details = entry.details
  match column {
    :institution | :city | :number => {}
    :title => details.title = try Name.of(text)
    :set => entry.set = text
    :form => details.form = try Form.all.first_where(form => is_among(text, form.label))
    :material => details.material = try read_material(text)
    :height => details.height = try Length.of(try Tenths.read(text))
    :width => details.width = try Length.of(try Tenths.read(text))
    :depth => details.depth = try Length.of(try Tenths.read(text))
    :weight => details.weight = try Weight.of(try Hundredths.read(text))
    :value => details.value = try Value.of(try read_amount(text, symbol))
    :release => details.release = try Day.of(try read_date(text))
  }

  entry
}

fn read_material(text: Str) -> Material? {
  if is_among(text, "bronze or metal") { return :metal }
  Material.all.first_where(material => is_among(text, material.label))
}

// A label such as "Brass or iron" is matched whole, or by either of its halves.
fn is_among(text: Str, label: Str) -> Bool {
  is_same_name(text, label) or label.split_text(" or ").any(half => is_same_name(text, half))
}
