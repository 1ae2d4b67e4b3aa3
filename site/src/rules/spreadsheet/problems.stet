// Why a file can't be imported. import_messages.stet puts these into words.
import csv
import ../artworks { Artwork }
import ../obstacles { Obstacle }
import ../project { Entry }
import ./columns { Column }

pub type Fault =
  // The file as a whole can't be read.
  | not_csv(csv.ParseError)
  | empty_file
  | repeated_column(Column)
  | missing_column(Column)
  // A row can't be read.
  | cut_short
  | extra_cells
  | blank_cell(Column)
  | unreadable_cell(Column, Text)
  | no_material
  // A row could change the wrong object.
  | unclear_object(has_number: Bool)
  | remeasures_unnumbered(Artwork)
  | retitles_and_remeasures(Artwork)
  // A row would add an object twice.
  | repeats_number(of_row: Int)
  | listed_elsewhere(Entry)
  // A row would break a booking. Every row that's to blame shares the one obstacle.
  | breaks_booking(Frozen<Obstacle>)

// `row` is the number that a spreadsheet shows beside it. It's none for the file as a whole.
pub data Problem { row: Int?, fault: Fault }

pub data ImportRefusal { problems: List<Problem> }

pub fn refusal_of(row: Int?, faults: [Fault]) -> ImportRefusal {
  ImportRefusal { problems: faults.map(fault => Problem { row, fault }) }
}
