// Writes the list of objects as a CSV file.
import csv
import ../project { Project }
import ./columns { Column, cell_text }

pub fn write(entered: Project) -> Text {
  var out = csv.Writer.for_people(',', Column.all.map(format_of))
  out.write_row(Column.all.map(column => "{column.heading}"))
  for artwork in entered.artworks {
    entry = entered.entry(artwork)
    out.write_row(Column.all.map(column => cell_text(entry, column)))
  }

  out.take_text()
}

// A spreadsheet would save 1972.340 as 1972.34, and a date in its own order. So these cells are
// marked as text, by a ' that the import takes off again.
table format_of(column: Column) -> csv.ColumnFormat {
  :number or :value or :release           => :codes
  :title or :institution or :city or :set => :words
  else                                    => :general
}
