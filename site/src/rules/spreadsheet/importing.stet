// Reads a CSV file's rows into the list of objects.
import unicode
import ../artworks { Artwork, Details }
import ../identities { Identity, identity, possible_repeats }
import ../obstacles { Obstacle, obstacles_in, turned_in }
import ../project { Entry, Project, is_same_name, tidy }
import ./columns { Column }
import ./facts { Facts }
import ./namesakes { KnownObject, ListedRow, match_up }
import ./problems { ImportRefusal, Problem, refusal_of }
import ./sheet { Row, read_sheet }

pub data Imported {
  project: Project,
  added: Int = 0,
  updated: Int = 0,
  // The headings of the columns that weren't used.
  ignored: List<Text> = [],
  // The rows that were added though they repeat a title, with no number to tell the two apart.
  namesakes: List<Int> = [],
}

// Each unnumbered object is still there, with no number and with any measurement that it had.
spec fn keeps_unnumbered(after: Project, before: Project) -> Bool {
  before.artworks.size <= after.artworks.size and every at, artwork in before.artworks {
    (had, has) = (artwork.details, after.artworks[at].details)
    if had.number.is_empty() { has.number.is_empty() and keeps_measurements(has, had) }
  }
}

// Each object is still there, and can still be known by its title or by its measurements.
spec fn overwrites_none(after: Project, before: Project) -> Bool {
  before.artworks.size <= after.artworks.size and every at, had in before.artworks {
    has = after.artworks[at]
    has.id == had.id
      and (is_same_name(has.details.title, had.details.title)
        or keeps_measurements(has.details, had.details))
  }
}

spec fn keeps_measurements(has: Details, had: Details) -> Bool {
  (had.height is none or has.height == had.height)
    and (had.width is none or has.width == had.width)
    and (had.depth is none or has.depth == had.depth)
}

// Adds a spreadsheet's rows to a project. A row for an object that's already there updates it, and
// its blank cells erase nothing. If any row can't be read, or would break a booking, none is taken.
pub fn read_into(before: Project, text: Str) -> Imported fails ImportRefusal {
  claim if succeeds { keeps_unnumbered(result.project, before) }
  claim if succeeds { overwrites_none(result.project, before) }
  claim if succeeds { result.project.bookings == before.bookings }

  sheet = read_sheet(text)
  var imported = Imported { project: before, ignored: sheet.ignored }, problems = sheet.problems
  targets = targets_of(sheet.rows, before)
  for row in sheet.rows {
    _ = imported.take_row(row, targets[row.number], before) catch refusal {
      problems.append(refusal.problems)
    }
  }

  // Bookings are judged once every row is in, since one row may make room for another's value.
  problems.append(booking_problems(imported.project, before, targets))
  if not problems.is_empty() {
    fail ImportRefusal { problems: problems.sorted_by(it => it.row else 0) }
  }

  doubtful = possible_repeats(imported.project.artworks)
  for at, row in sheet.rows.filter(it => targets[it.number] is not :update(_)) {
    if doubtful.has(before.artworks.size + at) { imported.namesakes.push(row.number) }
  }

  imported
}

// Says what's in the way of the bookings, for each row that's to blame.
fn booking_problems(after: Project, before: Project, targets: Map<Int, Target>) -> List<Problem> {
  var problems = List<Problem>()
  for obstacle in take obstacles_in(after) {
    shared = Frozen.of(obstacle)
    for row, target in targets {
      if target is :update(id) and is_to_blame(id, shared.value, after, before) {
        problems.push(Problem { row, fault: :breaks_booking(shared) })
      }
    }
  }

  problems
}

// An import changes no limit, so only a higher value can put a booking over one.
fn is_to_blame(id: Int, obstacle: Obstacle, after: Project, before: Project) -> Bool {
  match obstacle.cause {
    :object(at_fault, _) => at_fault == id
    :resized(crate) => crate.pieces.any(piece => piece.artwork.id == id)
      and turned_in(crate, before).any(artwork => artwork.id == id)
    :over(_) => obstacle.booking.has_object(id) and value_in(after, id) > value_in(before, id)
  }
}

fn value_in(entered: Project, id: Int) -> Int {
  entered.artwork(id)?.details.value else panic("a booked object has a value")
}

// What a row is for. A `repeat` is a new object that has the identity of another row, and one
// that's `elsewhere` is in the budget already, under another institution or city.
type Target = update(id: Int) | add | repeat(of_row: Int) | elsewhere(known: Entry) | unsure

// Returns each row's target, by the row's number.
fn targets_of(rows: [Row], entered: Project) -> Map<Int, Target> {
  var groups = Map<Identity, List<Row>>()
  var known = Map<Identity, List<Artwork>>()
  for row in rows { groups.get_or_insert(identity(row.named), []).push(row) }

  var by_number = Map<(Text, Text), List<Entry>>()
  for artwork in entered.artworks {
    entry = entered.entry(artwork)
    known.get_or_insert(identity(entry), []).push(artwork)
    if not entry.details.number.is_empty() {
      by_number.get_or_insert(number_and_title(entry), []).push(entry)
    }
  }

  var targets = Map<Int, Target>()
  for shared, in_file_order in groups {
    // Matching ignores capitals, so the file's order mustn't decide which twin gets which spelling.
    group = in_file_order.sorted_by(row => row.named.details.title)
    artworks = (known.get(shared) else []).sorted_by(artwork => artwork.details.title)
    symbol = entered.terms.currency.symbol
    listed = group.map(row => ListedRow { number: row.number, facts: row.facts(symbol) })
    objects =
      artworks.map(it => KnownObject { id: it.id, facts: Facts.of(entered.entry(it), Column.all) })
    matches = match_up(listed, objects)

    original = group.first_where(row => matches[row.number] is :known(_))?.number
      else in_file_order[0].number
    for at, row in group {
      targets[row.number] = match matches[row.number] {
        :known(id) => :update(id)
        :new if row.number != original => :repeat(original)
        :new =>
          add_unless_among(by_number.get(number_and_title(row.named)) else [], listed[at].facts)
        :unsure => :unsure
      }
    }
  }

  targets
}

fn number_and_title(entry: Entry) -> (Text, Text) {
  (unicode.name_key(entry.details.number), unicode.name_key(entry.details.title))
}

// An institution or a city may have been renamed, on the page or in the file.
fn add_unless_among(known: [Entry], row: Facts) -> Target {
  same = known.first_where(entry => Facts.of(entry, Column.all).allows_measurements_in(row))
    else return :add
  :elsewhere(same)
}

fn Imported.take_row(edit self, row: Row, target: Target, before: Project) {
  claim if keeps_unnumbered(old @project, before) and overwrites_none(old @project, before) {
    keeps_unnumbered(@project, before) and overwrites_none(@project, before)
  }

  claim @project.bookings == old @project.bookings

  symbol = copy @project.terms.currency.symbol
  has_number = row.cells.has(:number)
  match target {
    :update(id) => {
      known = before.artwork(id) else panic("a row's target was in the budget")
      entry = row.written_over(before.entry(known), symbol)
      check_same_object(row.number, known, entry.details)
      @project.update(id, entry)
      @updated += 1
      return
    }
    :unsure => fail refusal_of(row.number, [:unclear_object(has_number)])

    // An object that's listed twice would be crated and insured twice.
    :repeat(other) if has_number => fail refusal_of(row.number, [:repeats_number(other)])
    :elsewhere(known) => fail refusal_of(row.number, [:listed_elsewhere(known)])
    :repeat(_) | :add => {}
  }

  @project.add(row.as_new_object(symbol))
  @added += 1
}

// A row may only correct a measurement if it has its object's number and title. Many objects are
// called "Plaque", and fragments can share a number, so either alone could be another object's.
fn check_same_object(number: Int, known: Artwork, now: Details) {
  was = known.details
  if not is_remeasured(was, now) { return }
  if was.number.is_empty() { fail refusal_of(number, [:remeasures_unnumbered(known)]) }
  if not is_same_name(tidy(now.title), was.title) {
    fail refusal_of(number, [:retitles_and_remeasures(known)])
  }
}

// Filling in a measurement that was missing doesn't count.
fn is_remeasured(was: Details, now: Details) -> Bool {
  sides = [(was.height, now.height), (was.width, now.width), (was.depth, now.depth)]
  sides.any(((had, has)) => had is not none and has != had)
}
