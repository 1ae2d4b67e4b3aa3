// Imports among objects that have one title or one number. The details are drawn from so few that
// rows and objects often agree.
import random
import ../artworks { Details }
import ../project { Entry, Project }
import ../samples { project_of }
import ../units { Length, Name, Value }
import ./exporting
import ./importing { read_into }

const titles: List<Name> = ["Plaque", "Plaque", "Plaque", "PLAQUE", "Bell"]
const lengths: List<Length?> = [none, 20, 40]
const values: List<Value?> = [none, 1, 2]

fn drawn_plaque(edit rng: random.Rng) -> Entry {
  details = Details {
    title: "Plaque",
    height: lengths[rng.below(3)],
    width: lengths[rng.below(3)],
    value: values[rng.below(3)],
  }

  Entry { details, institution: "Mill Museum", city: "Leeds" }
}

fn drawn_namesake(edit rng: random.Rng) -> Entry {
  var entry = drawn_plaque(edit rng)
  entry.details.title = titles[rng.below(titles.size)]
  if rng.below(5) == 0 { entry.details.number = "7" }
  if rng.below(8) == 0 { entry.institution = "Abbey" }
  entry
}

const headings = "Title,Number,Institution,City,Material,Height cm,Width cm,Value\n"

fn row_for(entry: Entry) -> Text {
  details = entry.details
  height = details.height.map(it => "{it}") else ""
  width = details.width.map(it => "{it}") else ""
  value = details.value.map(it => "{it}") else ""
  "{details.title},{details.number},{entry.institution},{entry.city},brass,{height},{width},{value}\n"
}

// The budget's objects, as sorted rows. It's none if the file is refused.
fn objects_after(before: Project, rows: [Text]) -> List<Text>? {
  imported = read_into(before, headings + rows.join("")) catch _ { return none }
  imported.project.artworks.map(it => row_for(imported.project.entry(it))).sorted()
}

test "the order of a file's rows changes neither whether it's refused nor the objects" (seed: u32) {
  var rng = random.new(seed)
  for _ in 0..30 {
    known = List.filled_by(1 + rng.below(3), _ => drawn_namesake(edit rng))
    var entries = known.filter(_ => rng.below(4) > 0)
    for _ in 0..rng.below(4) { entries.push(drawn_namesake(edit rng)) }
    for edit entry in entries {
      if rng.below(3) == 0 { entry.details.value = values[rng.below(3)] }
    }

    var rows = entries.map(row_for)
    expected = objects_after(project_of(known), rows)
    for _ in 0..3 {
      rng.shuffle(edit rows)
      expect (known, objects_after(project_of(known), rows)) == (known, expected)
    }
  }
}

fn sides_of(entry: Entry) -> (Length?, Length?) { (entry.details.height, entry.details.width) }

// The museum knows which plaque each row is for, and no new one has just an old one's measurements.
test "a list of all a museum's plaques leaves each in the budget once, or is refused" (seed: u32) {
  var rng = random.new(seed)
  for _ in 0..30 {
    known = List.filled_by(1 + rng.below(3), _ => drawn_plaque(edit rng))
    known_sides = Set.of(known.map(sides_of))
    var plaques = copy known
    for edit entry in plaques {
      if rng.below(2) == 0 { entry.details.value = Value.of(100 + rng.below(2)) }
    }

    others = List.filled_by(rng.below(4), _ => drawn_plaque(edit rng))
    plaques.append(others.filter(it => not known_sides.has(sides_of(it))))
    var rows = plaques.map(row_for)
    rng.shuffle(edit rows)
    if objects_after(project_of(known), rows) is some(objects) {
      expect (known, objects) == (known, rows.sorted())
    } else {
      are_measured = known.all(it => sides_of(it) is (some(_), some(_)))
      expect not are_measured or known_sides.size < known.size
    }
  }
}

// Each plaque is written as its height, its width and its value. The file is tried both ways up.
fn plaques_after(known: [Str], listed: [Str]) -> List<Text>? {
  start = "Plaque,,Mill Museum,Leeds,brass,"
  before = read_into(project.empty(), headings + known.map(it => "{start}{it}\n").join("")).project
  rows = listed.map(it => "{start}{it}\n")
  after = objects_after(before, each(rows, rows.reversed()))
  after.map(objects => objects.map(it => Text(it.replace(start, "").replace(".0", "").trim())))
}

test "the row that has more of a plaque's measurements than any other is the one that updates it" {
  expect plaques_after(["20,40,1"], ["20,40,2", "20,,", ",,"]) == some([",,", "20,,", "20,40,2"])
  expect plaques_after(["20,40,1"], ["20,,2", ",,3"]) == some([",,3", "20,40,2"])
  expect plaques_after(["20,,1"], ["20,40,", ",,"]) == some([",,", "20,40,1"])
  expect plaques_after(["20,40,1", ",,"], ["20,40,2", ",,"]) == some([",,", "20,40,2"])
}

test "a twin is added beside a row that leaves no doubt which is the plaque that's there" {
  expect plaques_after(["20,40,1"], ["20,40,1", "20,40,1"]) == some(["20,40,1", "20,40,1"])
  expect plaques_after(["20,40,1"], ["20,40,1", "20,40,2"]) == some(["20,40,1", "20,40,2"])
  expect plaques_after([",,1"], [",,", "20,40,2"]) == some([",,1", "20,40,2"])
}

test "an unmeasured plaque can be added to an export that already has one" {
  before = project_of([Entry { details: Details { title: "Plaque" }, institution: "M", city: "L" }])
  imported = read_into(before, exporting.write(before) + "Plaque,,M,L,,,brass\n")
  expect (imported.added, imported.updated) == (1, 1)
}

test "any other doubt refuses the file" {
  expect plaques_after(["20,40,1"], ["20,40,2", "20,40,3", ",,"]) is none
  expect plaques_after(["20,40,1"], ["20,40,2", "20,40,"]) is none
  expect plaques_after(["20,40,1"], ["20,,2", ",40,2"]) is none
  expect plaques_after(["20,,1"], ["20,40,", "20,30,", ",,"]) is none
  expect plaques_after(["20,,1"], ["20,40,", "30,30,"]) is none
  expect plaques_after(["20,40,1"], [",,1", ",,"]) is none
  expect plaques_after(["20,40,1"], [",,2", ",,"]) is none
  expect plaques_after(["20,40,1", "20,40,2"], ["20,40,3", ",,", ",,"]) is none
  expect plaques_after(["20,40,1", ",,"], ["20,40,1", "30,30,2"]) is none
  expect plaques_after(["20,40,1", "30,30,1"], ["20,40,1", ",,2"]) is none
}

// No two have one institution, city and number.
fn drawn_numbered(edit rng: random.Rng) -> List<Entry> {
  var entries = List<Entry>(), taken = Set<(Int, Int, Int)>()
  for _ in 0..1 + rng.below(3) {
    (institution, city, number) = (rng.below(2), rng.below(2), rng.below(2))
    if not taken.add((institution, city, number)) { continue }
    var entry = drawn_plaque(edit rng)
    if institution == 1 { entry.institution = "Abbey" }
    if city == 1 { entry.city = "Ghent" }
    entry.details.number = ["7a", "8"][number]
    entry.details.title = titles[rng.below(titles.size)]
    if rng.below(4) == 0 { entry.details.number = entry.details.number.upper_ascii() }
    entries.push(entry)
  }

  entries
}

// A plain reading of README.md's rules for a numbered row.
fn is_refused(row: Entry, known: [Entry]) -> Bool {
  numbered = known.filter(it => it.details.number.equals_no_case_ascii(row.details.number))
  if numbered.first_where(it => (it.institution, it.city) == (row.institution, row.city))
      is some(own) {
    return not has_its_title(row, own) and differs_in_size(row, own)
  }

  numbered.any(it => has_its_title(row, it) and not differs_in_size(row, it))
}

fn has_its_title(a: Entry, b: Entry) -> Bool {
  a.details.title.equals_no_case_ascii(b.details.title)
}

fn differs_in_size(a: Entry, b: Entry) -> Bool {
  pairs = [(a.details.height, b.details.height), (a.details.width, b.details.width)]
  pairs.any(((one, other)) => one is not none and other is not none and one != other)
}

test "just the numbered rows that would repeat or overwrite an object are refused" (seed: u32) {
  var rng = random.new(seed)
  for _ in 0..30 {
    (known, listed) = (drawn_numbered(edit rng), drawn_numbered(edit rng))
    var expected = List<Int?>(), named = List<Int?>()
    for at, row in listed {
      if is_refused(row, known) { expected.push(at + 2) }
    }

    _ = read_into(project_of(known), headings + listed.map(row_for).join("")) catch refusal {
      named = refusal.problems.map(problem => problem.row)
    }

    expect (known, listed, named) == (known, listed, expected)
  }
}
