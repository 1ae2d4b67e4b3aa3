import csv
import random
import time
import ../../import_messages { message_for }
import ../../wording
import ../artworks { Artwork, Details }
import ../identities { is_number_repeated }
import ../project { Entry }
import ../samples { day, lying_flat, plaque, project_of, sized }
import ../units { Length, Value }
import ./columns { Column, cell_text }
import ./exporting { write }

// What the page would say is wrong with a file.
fn messages(text: Str, into: Project = project.empty()) -> List<Text> {
  _ = read_into(into, text) catch refusal {
    return refusal.problems.map(it => message_for(it, into))
  }

  []
}

test "columns are found by heading, in any order, and others are reported" {
  imported = read_into(project.empty(), """
    city,Title,INSTITUTION,Height (cm),Width mm,Value,Release date,Material
    Leeds,"Head, with collar",Mill Museum,43.5,300,"$1,200,000",4 Mar 2027,Ivory
    ,,,,,,,
    """)

  expect (imported.added, imported.updated) == (1, 0) and imported.ignored == ["Width mm"]
  expect imported.project.artworks[0].details == Details {
    title: "Head, with collar",
    material: :ivory,
    height: 43.5,
    value: 1_200_000,
    release: day("2027-03-04"),
  }
}

test "a column that has no heading is reported if there's anything in it" {
  text = "Title,Institution,City,Material,Value,,\nA,M,L,brass,1,200,"
  expect read_into(project.empty(), text).ignored == ["column 6 (no heading)"]
}

test "no cell is left unread unless its column is reported or the file is refused" (
  extras: List<(Choice, Bool)>,
  unheaded: Choice,
) {
  headed = extras[..max(extras.size - unheaded, 0)]
  headings = headed.map(((heading, _)) => "," + ["", " ", "Notes"][heading]).join("")
  cells = extras.map(((_, is_filled)) => if is_filled { ",x" } else { "," }).join("")
  text = "Title,Institution,City,Material{headings}\nA,M,L,brass{cells}"
  if extras[headed.size..].any(((_, is_filled)) => is_filled) {
    expect read_into(project.empty(), text) fails ImportRefusal { .. }
  } else {
    expect read_into(project.empty(), text).ignored.size
      == headed.count(((heading, is_filled)) => is_filled or heading == 2)
  }
}

test "a list that's written reads back the same, and reading it again adds nothing" {
  made = project_of([
    plaque("=A", set: "Pair"),
    plaque("B", value: none, city: "Ghent"),
    plaque("B", city: "Ghent"),
  ])
  expect read_into(project.empty(), write(made)).project == made
  expect read_into(made, write(made)) == Imported { project: made, updated: 3 }
}

test "any list reads back into its own budget, and changes nothing" (entries: List<Entry>) {
  made = project_of(entries + entries)
  expect read_into(made, write(made)).project == made
}

// A spreadsheet saves whatever it took for a number or a date in its own way.
fn as_resaved(cell: Str) -> Text {
  if time.Date.parse(cell) is some(date) { return "{date.month}/{date.day}/{date.year}" }
  number = cell.to_float() else return cell
  if number >= 1e11 { "1.23457E+11" } else { wording.plain(number.to_fixed(6)) }
}

fn resaved(text: Str) -> Text {
  csv.rows(text, ',').map(row => row.map(cell => as_resaved(cell)).join(",")).join("\n")
}

test "a list comes back unchanged from a spreadsheet that tidies numbers and dates" {
  var made = project.empty()
  for number in ["1972.340", "1972.34", "007", "7", "TM 98.110"] {
    var entry = plaque("0.10", value: 123_456_789_012, set: "1.10", institution: "01", city: "02")
    entry.details.number = number
    made.add(entry)
  }

  expect read_into(made, resaved(write(made))) == Imported { project: made, updated: 5 }
}

test "a number that ends in a zero doesn't come back from a spreadsheet as another object's" {
  made = read_into(project.empty(), numbered + "Head,1972.340,M,L,brass").project
  expect read_into(made, resaved(write(made))).added == 0
}

test "an update leaves alone what its row doesn't give" {
  before = project_of([plaque("A", set: "Pair")])
  after = read_into(before, "Title,Institution,City,Value,Set\na,mill museum,Leeds,7,\n").project
  expect after == project_of([plaque("a", value: 7, set: "Pair")])
}

const numbered = "Title,Number,Institution,City,Material\n"

test "a number that's repeated at one institution is refused" {
  expect messages(numbered + "A,7a,M,L,brass\nB,8,M,L,brass\n\nC, 7A,m,l,brass")
    == ["Row 5: it has the same institution and number as row 2."]

  elsewhere = numbered + "A,7,M,L,brass\nA,7,N,L,brass\nA,7,M,Ghent,brass"
  expect read_into(project.empty(), elsewhere).added == 3
}

test "an object that's already there can't be updated by one row and added by another" {
  before = read_into(project.empty(), numbered + "A,7,M,L,brass").project
  expect messages(numbered + "A,7,M,L,brass\nA,7,M,L,brass", into: before)
    == ["Row 3: it has the same institution and number as row 2."]
}

test "objects that were given one number by hand are told apart by their titles" {
  var (upper, lower) = (plaque("Upper half"), plaque("Lower half", value: 7))
  (upper.details.number, lower.details.number) = ("7", "7")
  made = project_of([upper, lower])
  expect read_into(made, write(made)) == Imported { project: made, updated: 2 }
  expect is_number_repeated(made, upper) and not is_number_repeated(project_of([upper]), upper)
  expect not is_number_repeated(project_of([plaque("A"), plaque("A")]), plaque("A"))
}

test "a repeated title with no number is another object, and is pointed out" {
  imported = read_into(project.empty(), numbered + "A,,M,L,brass\nB,,M,L,brass\na,,M,L,brass")
  expect imported.added == 3 and imported.namesakes == [4]
}

test "a row that gives a number to an object that had none is pointed out, and so is the reverse" {
  (bare, with_number) = (numbered + "Cockerel,,M,L,brass", numbered + "Cockerel,7,M,L,brass")
  expect read_into(read_into(project.empty(), bare).project, with_number).namesakes == [2]
  expect read_into(read_into(project.empty(), with_number).project, bare).namesakes == [2]
}

const measured = "Title,Number,Institution,City,Material,Height cm,Width cm,Depth cm,Value\n"

test "an unnumbered row for another plaque is refused, unless the file has the first one too" {
  first = "Plaque,,Thameside Museum,London,brass,49,38,8,1400000\n"
  second = "Plaque,,Thameside Museum,London,brass,43,20,5,420000\n"
  before = read_into(project.empty(), measured + first).project
  expect messages(measured + second, into: before) == [
    "Row 2: it has no number, and would change the measurements of “Plaque”. If it's the same object, correct it on the page. If it's another, add it with a number.",
  ]

  both = read_into(before, measured + second + first).project
  expect both.artworks[0] == before.artworks[0]
  expect both.artworks.map(it => it.details.value) == [some(1_400_000), some(420_000)]
}

test "an unnumbered row fills in a missing measurement, and a numbered one changes any" {
  for (number, sides) in [("", "49,38,8"), ("A1", "43,20,5")] {
    start = measured + "Plaque,{number},Thameside Museum,London,brass,"
    before = read_into(project.empty(), start + "49,38,,1400000").project
    later = start + "{sides},1500000"
    expect read_into(before, later)
      == Imported { project: read_into(project.empty(), later).project, updated: 1 }
  }
}

fn two_plaques(small_value: Value? = none) -> Project {
  project_of([
    plaque("Plaque", value: 3_000_000, release: "2028-01-01", set: "Pillar"),
    sized(plaque("Plaque", value: small_value), 20, 20, 5),
  ])
}

test "a row for the second of two namesakes leaves the first alone" {
  text = "Title,Institution,City,Height cm,Value\nPlaque,Mill Museum,Leeds,20,50000"
  expect read_into(two_plaques(), text).project == two_plaques(small_value: 50_000)
}

test "a row that could be for either of two namesakes is refused, and so is one for neither" {
  for height in ["", "99"] {
    text = "Title,Institution,City,Height cm,Value\nPlaque,Mill Museum,Leeds,{height},50000"
    expect messages(text, into: two_plaques()) == [
      "Row 2: its title is repeated, so it isn't clear which object it's for. Give each a number of its own, on the page and in the file.",
    ]
  }
}

test "a row that repeats one twin isn't dropped, when it may have been meant for the other" {
  twins = project_of([plaque("Armlet", value: 5), plaque("Armlet", value: none)])
  row = "Armlet,Mill Museum,Leeds,5\n"
  for count in [1, 2] {
    expect read_into(
      twins,
      "Title,Institution,City,Value\n" + row.repeat(count),
    ) fails ImportRefusal { .. }
  }
}

test "a namesake is added if the file lists those that are there too, wherever its row is" {
  rows = ["60", "20", "40"].map(height => "Plaque,Mill Museum,Leeds,brass,{height}\n")
  imported = read_into(two_plaques(), "Title,Institution,City,Material,Height cm\n" + rows.join(""))
  expect imported.project.artworks[..2] == two_plaques().artworks
  expect imported.project.artworks[2..].map(it => it.details.height) == [some(60)]
  expect imported.namesakes == [2]
}

test "sorting an exported list doesn't mix up its namesakes" {
  lines = write(two_plaques()).lines().map(line => Text(line))
  sorted = [lines[0], lines[2], lines[1]].join("\n")
  expect read_into(two_plaques(), sorted).project == two_plaques()
}

type Choice = Int where 0 <= it <= 2

// One of several objects that have one title or one number, and what a file does with it.
data Namesake { height: Choice, value: Choice, is_listed: Bool, is_revalued: Bool }

const heights: List<Length?> = [none, 20, 40]
const values: List<Value?> = [none, 1, 2]

test "whichever namesakes a file lists, in any order, a row changes its own object or is refused" (
  drawn: List<Namesake>,
  has_heights: Bool,
  has_number: Bool,
  seed: u32,
) {
  namesakes = drawn[..min(drawn.size, 1 + seed % 5)]
  var before = project.empty(), expected = project.empty(), rows = List<Text>()
  for at, namesake in namesakes {
    var entry = plaque("Plaque", value: values[namesake.value])
    entry.details.height = heights[namesake.height]
    entry.details.number = if has_number { "7" } else { "" }
    before.add(entry)
    if namesake.is_listed {
      if namesake.is_revalued { entry.details.value = Value.of(100 + at) }
      height = if has_heights { cell_text(entry, :height) } else { "" }
      rows.push(
        "Plaque,{entry.details.number},Mill Museum,Leeds,{height},{cell_text(entry, :value)}"
      )
    }

    expected.add(entry)
  }

  var rng = random.new(seed)
  rng.shuffle(edit rows)
  text = "Title,Number,Institution,City,Height cm,Value\n" + rows.join("\n")
  imported = read_into(before, text) catch _ {
    are_measured = has_heights and namesakes.all(it => it.height > 0)
    are_told_apart = are_measured and Set.of(namesakes.map(it => it.height)).size == namesakes.size
    expect namesakes.size > 1 and not are_told_apart
    return
  }

  expect imported.project == expected
}

test "a lone row is refused just when it has no number and would change a measurement" {
  (had, given) = (each("", "20"), each("", "20", "20.0", "20.1"))
  (number, side) = (each("", "7"), each("Height", "Width", "Depth"))
  start = "Title,Number,Institution,City,Material,Value,{side}\nPlaque,{number},M,L,brass,"
  before = read_into(project.empty(), start + "1,{had}").project
  if number == "" and had == "20" and given == "20.1" {
    expect read_into(before, start + "2,{given}") fails ImportRefusal { .. }
  } else {
    expected = read_into(project.empty(), start + "2,{if given == "" { had } else { given }}")
    expect read_into(before, start + "2,{given}").project == expected.project
  }
}

test "no run of imports gives an institution two objects with one number" (
  files: List<List<(Choice, Choice)>>,
) {
  var made = project.empty(), expected = Set<(Choice, Choice)>()
  for rows in files {
    text = numbered + rows.map(((number, lender)) => "A,{number},M{lender},L,brass").join("\n")
    is_elsewhere = rows.any(row => not expected.has(row) and expected.any(it => it.0 == row.0))
    if Set.of(rows).size < rows.size or is_elsewhere {
      expect read_into(made, text) fails ImportRefusal { .. }
    } else {
      made = read_into(made, text).project
      for row in rows { expected.add(row) }
      expect made.artworks.size == expected.size
    }
  }
}

test "an import points out just the added objects that might be there already" (
  files: List<List<(Choice, Choice, Choice)>>,
) {
  var made = project.empty()
  for rows in files[..min(files.size, 6)] {
    lines = rows[..min(rows.size, 4)].map(
      ((title, number, lender)) => "T{title},{["", "1", "2"][number]},M{lender},L,brass"
    )
    imported = read_into(made, numbered + lines.join("\n")) catch _ { continue }
    all = imported.project.artworks
    var doubtful = 0
    for at in made.artworks.size..all.size {
      doubtful += Int(all[..at].any(earlier => might_be_one(earlier, all[at])))
    }

    expect imported.namesakes.size == doubtful
    made = copy imported.project
  }
}

fn might_be_one(a: Artwork, b: Artwork) -> Bool {
  a.lender == b.lender
    and a.details.title == b.details.title
    and (a.details.number.is_empty() or b.details.number.is_empty())
}

test "a new object has to be given a material, and one that's already there keeps its own" {
  needs: List<Text> = ["Row 2: it needs a material, which decides its padding and its permits."]
  expect messages("Title,Institution,City,Form\nTusk,M,L,tusk") == needs
  expect messages(numbered + "Tusk,7,M,L, ") == needs
  before = read_into(project.empty(), numbered + "Tusk,7,M,L,ivory").project
  expect read_into(before, numbered + "Tusk,7,M,L,").project.artworks[0].details.material == :ivory
}

test "each word for a material is read as that material" {
  words = ["brass", "iron", "bronze", "metal", "ivory", "wood", "terracotta", "beads", "textile"]
  text = numbered + words.map(word => "A,{word},M,L,{word}").join("\n")
  expect read_into(project.empty(), text).project.artworks.map(it => it.details.material)
    == [:metal, :metal, :metal, :metal, :ivory, :wood, :terracotta, :beadwork, :beadwork]
  expect messages(numbered + "A,7,M,L,brass and ivory").size == 1
}

test "yes and no only lay flat or stand up, and a blank does neither, so a new object is upright" {
  (cell, given): (Str, Bool?) =
    each(("yes", true), (" YeS ", true), ("no", false), ("NO", false), (" ", none))
  text = "Title,Institution,City,Material,Lying flat\nA,Mill Museum,Leeds,brass,{cell}"
  expect read_into(project.empty(), text).project.artworks[0].details.is_flat == (given else false)
  for known in [plaque("A"), lying_flat(plaque("A"))] {
    expected = if given else known.details.is_flat { lying_flat(plaque("A")) } else { plaque("A") }
    expect read_into(project_of([known]), text).project == project_of([expected])
  }
}

test "no other word is taken for yes or no" {
  word = each("y", "true", "0", "yes please", "nó")
  expect messages("Title,Institution,City,Material,Lying flat\nA,M,L,brass,{word}")
    == ["Row 2: Lying flat is “{word}”, but should be yes or no."]
}

test "every mistake is listed, with its row" {
  expect messages("") == ["The file is empty."]
  expect messages("Title,City,title")
    == ["There's more than one “Title” column.", "There's no “Institution” column."]

  headings = "Title,Institution,City,Material,Release date,Value\n"
  expect messages(headings + "A,M,L,brass,3/4/2027,0\nB,,L\nC,M,L,brass,,1,200") == [
    "Row 2: Release date is “3/4/2027”, but should be a date such as 2027-03-04 or 4 March 2027.",
    "Row 2: Value is “0”, but should be a whole amount in the budget's currency.",
    "Row 3: it needs an institution.",
    "Row 4: it has more cells than there are columns.",
  ]
}

test "no text makes it panic" (text: Text) {
  _ = messages("Title,Institution,City,Material,Value,Release date\n{text}")
}

test "a numbered row is refused just when it would change both a title and a measurement" {
  (had, given) = (each("", "20"), each("", "20.0", "20.1"))
  (title, side) = (each("Ẹ̀gbẹ́ head", "Ẹ̀GBẸ́ HEAD", "Bell"), each("Height", "Width", "Depth"))
  headings = "Title,Number,Institution,City,Material,{side}\n"
  before = read_into(project.empty(), headings + "Ẹ̀gbẹ́ head,n/a,M,L,brass,{had}").project
  start = headings + "{title},n/a,M,L,brass,"
  if title == "Bell" and had == "20" and given == "20.1" {
    expect read_into(before, start + given) fails ImportRefusal { .. }
  } else {
    expected = read_into(project.empty(), start + if given == "" { had } else { given })
    expect read_into(before, start + given).project == expected.project
  }
}

test "an export that's cut anywhere but in its last column is refused, or changes nothing" {
  made = project_of([
    plaque("Head, with collar", value: 6_500_000, set: "Altar"),
    lying_flat(sized(plaque("Bell", release: "2027-11-22"), 23.5, 12, 11.5)),
  ])

  // Each column is put last in turn, since a cut can't be noticed there.
  (shift, separator, ending) =
    (each(0..Column.all.size), each(u8(','), u8(';')), each(csv.LineEnding.lf, :crlf))
  var out = csv.Writer.for_programs(separator, line_ending: ending), text = ""
  for row in csv.rows(write(made), ',') {
    out.write_row(row[shift..] + row[..shift])
    text.add(out.take_text())
  }

  for size in 0..=text.size {
    kept = text.first_bytes(size)
    imported = read_into(made, kept) catch _ {
      expect not kept.ends_with("\n")
      continue
    }

    is_cut_in_last_column =
      not kept.ends_with("\n") and csv.rows(kept, separator).last()?.size == Column.all.size
    expect (kept, imported.project == made or is_cut_in_last_column) == (kept, true)
  }
}

test "only the row that a file ends in is taken to be cut short, even if that's inside quotes" {
  start = "Title,Institution,City,Material,Value,Set\nA,M,L,brass\n\n"
  expect messages(start + "B,M,L,brass,5,").is_empty()
  expect messages(start + "B,M") == [
    "Row 4: it has fewer cells than there are columns, and the file ends there with no line break. The file may have been cut short.",
  ]
  expect messages(start + `B,M,L,brass,"6,500`) == [
    "This isn't a CSV file that can be read: a quote isn't closed, on line 4. The file may have been cut short.",
  ]
}

test "a cell that has another separator in it doesn't change how the file is read" {
  other = each("\t", ";", "|")
  made =
    project_of([plaque("A", set: "a{other}\n{other}a"), plaque("B", set: "a{other}\n{other}a")])
  expect read_into(made, write(made)).project == made
}

test "the cells can be parted by commas, semicolons, tabs or bars" {
  text =
    "\u{feff}Institution,Title,City,Material\nM,A,L,brass\n".replace(",", each(",", ";", "\t", "|"))
  expect read_into(project.empty(), text).added == 1
}
