// Reads a CSV file's rows into the list of objects.
import ../identities { possible_repeats }
import ../project { Project, is_same_name }
import ./blame { booking_problems }
import ./matching { Change, changes_for, keeps_measurements }
import ./problems { ImportRefusal }
import ./sheet { read_sheet }

pub data Imported {
  project: Project,
  added: Int = 0,
  updated: Int = 0,
  // The headings of the columns that weren't used.
  ignored: List<Text> = [],
  // The rows that were added though they repeat a title, with no number to tell the two apart.
  namesakes: List<Int> = [],
}

// Each unnumbered object is still there, with no number and with any measurement that it had.
spec fn keeps_unnumbered(after: Project, before: Project) -> Bool {
  before.artworks.size <= after.artworks.size and every at, artwork in before.artworks {
    (had, has) = (artwork.details, after.artworks[at].details)
    if had.number.is_empty() { has.number.is_empty() and keeps_measurements(has, had) }
  }
}

// Each object is still there, and can still be known by its title or by its measurements.
spec fn overwrites_none(after: Project, before: Project) -> Bool {
  before.artworks.size <= after.artworks.size and every at, had in before.artworks {
    has = after.artworks[at]
    has.id == had.id
      and (is_same_name(has.details.title, had.details.title)
        or keeps_measurements(has.details, had.details))
  }
}

// Adds a spreadsheet's rows to a project. A row for an object that's already there updates it, and
// its blank cells erase nothing. If any row can't be read, or would break a booking, none is taken.
pub fn read_into(before: Project, text: Str) -> Imported fails ImportRefusal {
  claim if succeeds { keeps_unnumbered(result.project, before) }
  claim if succeeds { overwrites_none(result.project, before) }
  claim if succeeds { result.project.bookings == before.bookings }

  sheet = read_sheet(text, before.terms.currency.symbol)
  (changes, unmatched) = changes_for(sheet.rows, before)
  after = with_changes(before, changes)
  problems = sheet.problems + unmatched + booking_problems(changes, before, after)
  if not problems.is_empty() {
    fail ImportRefusal { problems: problems.sorted_by(problem => problem.row else 0) }
  }

  added_rows = changes.filter_map(change => if change.id is none { change.row } else { none })
  Imported {
    namesakes: namesakes_among(added_rows, after),
    project: after,
    added: added_rows.size,
    updated: changes.size - added_rows.size,
    ignored: sheet.ignored,
  }
}

fn with_changes(before: Project, changes: [Change]) -> Project {
  proved require every change in changes { change.keeps_its_object(before) }
  claim keeps_unnumbered(result, before) and overwrites_none(result, before)
  claim result.bookings == before.bookings

  var after = before
  for change in changes {
    invariant keeps_unnumbered(after, before) and overwrites_none(after, before)

    if change.id is some(id) { after.update(id, change.entry) } else { after.add(change.entry) }
  }

  after
}

// These rows' objects are the last in the list, in the same order.
fn namesakes_among(added_rows: [Int], after: Project) -> List<Int> {
  repeats = possible_repeats(after.artworks)
  first = after.artworks.size - added_rows.size
  var found = List<Int>()
  for at, row in added_rows {
    if repeats.has(first + at) { found.push(row) }
  }

  found
}
