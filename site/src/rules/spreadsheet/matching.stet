// Decides which object each row is for, and refuses a row that could change the wrong one or add
// one twice.
import unicode
import ../artworks { Artwork, Details }
import ../identities { Identity, identity }
import ../project { Entry, Project, is_same_name, tidy }
import ./columns { Column }
import ./facts { Facts }
import ./namesakes { KnownObject, ListedRow, Match, match_up }
import ./problems { Fault, ImportRefusal, Problem, refusal_of }
import ./sheet { Row }

// What a row does. It updates the object that has this id, or adds one if there's no id.
pub data Change { row: Int, id: Int?, entry: Entry }

// Returns a change for each row that can be taken, in the file's order, and why any other can't.
pub fn changes_for(rows: [Row], entered: Project) -> (List<Change>, List<Problem>) {
  claim every change in result.0 { change.keeps_its_object(entered) }

  targets = targets_of(rows, entered)
  var changes = List<Change>(), problems = List<Problem>()
  for row in rows {
    change = change_for(row, targets[row.number], entered) catch refusal {
      problems.append(refusal.problems)
      continue
    }

    changes.push(change)
  }

  (changes, problems)
}

// An object that's updated keeps its number. It keeps its measurements too, unless it has a number
// and keeps its title.
pub spec fn Change.keeps_its_object(self, entered: Project) -> Bool {
  id = @id else return true
  known = entered.artwork(id) else return false
  (had, has) = (known.details, @entry.details)
  has.number == had.number
    and (keeps_measurements(has, had)
      or (not had.number.is_empty() and is_same_name(tidy(has.title), had.title)))
}

pub spec fn keeps_measurements(has: Details, had: Details) -> Bool {
  (had.height is none or has.height == had.height)
    and (had.width is none or has.width == had.width)
    and (had.depth is none or has.depth == had.depth)
}

// What a row is for, going by what it's called and its measurements.
type Target = known(id: Int) | new | refused(Fault)

// Returns each row's target, by the row's number. Only those with one identity compete.
fn targets_of(rows: [Row], entered: Project) -> Map<Int, Target> {
  var listed = Map<Identity, List<Row>>(), known = Map<Identity, List<Artwork>>()
  var anywhere = Map<NumberAndTitle, List<Entry>>()
  for row in rows { listed.get_or_insert(identity(row.entry), []).push(row) }
  for artwork in entered.artworks {
    entry = entered.entry(artwork)
    known.get_or_insert(identity(entry), []).push(artwork)
    if number_and_title(entry) is some(both) { anywhere.get_or_insert(both, []).push(entry) }
  }

  var targets = Map<Int, Target>()
  for shared, in_file_order in listed {
    // Matching ignores capitals, so the file's order mustn't decide which twin gets which spelling.
    group = in_file_order.sorted_by(row => row.entry.details.title)
    matches = match_group(group, known.get(shared) else [], entered)
    original = group.first_where(row => matches[row.number] is :known(_))?.number
      else in_file_order[0].number
    for row in group {
      has_number = row.cells.has(:number)
      targets[row.number] = match matches[row.number] {
        :known(id) => :known(id)
        :unsure => :refused(:unclear_object(has_number))
        :new if not has_number => :new

        // An object that's listed twice would be crated and insured twice.
        :new if row.number != original => :refused(:repeats_number(original))
        :new => new_unless_among(anywhere, row)
      }
    }
  }

  targets
}

fn match_group(rows: [Row], artworks: [Artwork], entered: Project) -> Map<Int, Match> {
  listed = rows.map(row => ListedRow { number: row.number, facts: row.facts() })
  by_title = artworks.sorted_by(artwork => artwork.details.title)
  match_up(listed, by_title.map(it => KnownObject {
    id: it.id,
    facts: facts_of(entered.entry(it)),
  }))
}

fn facts_of(entry: Entry) -> Facts { Facts.of(entry, Column.all) }

type NumberAndTitle = (Text, Text)

// It's none if the object has no number.
fn number_and_title(entry: Entry) -> NumberAndTitle? {
  if entry.details.number.is_empty() { return none }
  (unicode.name_key(entry.details.number), unicode.name_key(entry.details.title))
}

// The object may be there under another institution or city, if one has been renamed on the page or
// in the file.
fn new_unless_among(anywhere: Map<NumberAndTitle, List<Entry>>, row: Row) -> Target {
  both = number_and_title(row.entry) else return :new
  alike = anywhere.get(both) else return :new
  facts = row.facts()
  same = alike.first_where(entry => facts_of(entry).allows_measurements_in(facts)) else return :new
  :refused(:listed_elsewhere(same))
}

fn change_for(row: Row, target: Target, entered: Project) -> Change fails ImportRefusal {
  claim if succeeds { result.keeps_its_object(entered) }

  match target {
    :refused(fault) => fail refusal_of(row.number, [fault])
    :new => Change { row: row.number, id: none, entry: row.as_new_object() }
    :known(id) => {
      known = entered.artwork(id) else panic("a row's target is in the budget")
      entry = row.written_over(entered.entry(known), entered.terms.currency.symbol)
      if sign_of_another(known, entry.details) is some(fault) {
        fail refusal_of(row.number, [fault])
      }

      Change { row: row.number, id, entry }
    }
  }
}

// A row may only correct a measurement if it has its object's number and title. Many objects are
// called "Plaque", and fragments can share a number, so either alone could be another object's.
fn sign_of_another(known: Artwork, now: Details) -> Fault? {
  was = known.details
  if not is_remeasured(was, now) { return none }
  if was.number.is_empty() { return :remeasures_unnumbered(known) }
  if not is_same_name(tidy(now.title), was.title) { return :retitles_and_remeasures(known) }
  none
}

// Filling in a measurement that was missing doesn't count.
fn is_remeasured(was: Details, now: Details) -> Bool {
  sides = [(was.height, now.height), (was.width, now.width), (was.depth, now.depth)]
  sides.any(((had, has)) => had is not none and has != had)
}
