// The columns of the list of objects, and how each one's cells are written and read.
import ../artworks { Details, Form }
import ../cells { read_amount, read_date, read_yes_or_no }
import ../project { Entry, is_same_name }
import ../terms { Material }
import ../units { Day, Hundredths, Length, Name, Tenths, Value, Weight }

pub table Column | heading: Str   | wanted: Str {
  title          | "Title"        | "a title"
  number         | "Number"       | "an accession number"
  institution    | "Institution"  | "an institution"
  city           | "City"         | "a city"
  set            | "Set"          | "a set's name"
  form           | "Form"         | "a form such as plaque, head, figure, tusk or other"
  material       | "Material"     | "brass, iron, ivory, wood, terracotta, beads or textile"
  height         | "Height cm"    | "0.1 to 2000 cm, to one decimal place"
  width          | "Width cm"     | "0.1 to 2000 cm, to one decimal place"
  depth          | "Depth cm"     | "0.1 to 2000 cm, to one decimal place"
  weight         | "Weight kg"    | "0.01 to 20000 kg, to two decimal places"
  value          | "Value"        | "a whole amount in the budget's currency"
  release        | "Release date" | "a date such as 2027-03-04 or 4 March 2027"
  lying_flat     | "Lying flat"   | "yes or no"
}

pub fn column_headed(heading: Str) -> Column? {
  plain = heading.replace("(", "").replace(")", "")
  Column.all.first_where(
    column => is_same_name(column.heading, plain) or is_same_name(column.name, plain)
  )
}

pub fn cell_text(entry: Entry, column: Column) -> Text {
  details = entry.details
  match column {
    :title => details.title
    :number => details.number
    :institution => entry.institution
    :city => entry.city
    :set => entry.set
    :form => details.form.label
    :material => details.material.label
    :height => details.height.map(it => "{it}") else ""
    :width => details.width.map(it => "{it}") else ""
    :depth => details.depth.map(it => "{it}") else ""
    :weight => details.weight.map(it => "{it}") else ""
    :value => details.value.map(it => "{it}") else ""
    :release => details.release.map(it => "{it}") else ""
    :lying_flat => if details.is_flat { "yes" } else { "no" }
  }
}

// It's none if the cell can't be read. `symbol` is that of the budget's currency.
pub fn with_cell(take start: Entry, column: Column, text: Str, symbol: Str) -> Entry? {
  // Reading "Lying flat" leaves the measurements, and every other detail, as they were recorded.
  claim if column == :lying_flat and result is some(next) {
    next.details == Details { ..start.details, is_flat: next.details.is_flat }
  }

  var entry = start
  edit details = entry.details
  match column {
    :institution | :city | :number => {}
    :title => details.title = try Name.of(text)
    :set => entry.set = text
    :form => details.form = try Form.all.first_where(form => is_among(text, form.label))
    :material => details.material = try read_material(text)
    :height => details.height = try Length.of(try Tenths.read(text))
    :width => details.width = try Length.of(try Tenths.read(text))
    :depth => details.depth = try Length.of(try Tenths.read(text))
    :weight => details.weight = try Weight.of(try Hundredths.read(text))
    :value => details.value = try Value.of(try read_amount(text, symbol))
    :release => details.release = try Day.of(try read_date(text))
    :lying_flat => details.is_flat = try read_yes_or_no(text)
  }

  entry
}

fn read_material(text: Str) -> Material? {
  if is_among(text, "bronze or metal") { return :metal }
  Material.all.first_where(material => is_among(text, material.label))
}

// A label such as "Brass or iron" is matched whole, or by either of its halves.
fn is_among(text: Str, label: Str) -> Bool {
  is_same_name(text, label) or label.split_text(" or ").any(half => is_same_name(text, half))
}
