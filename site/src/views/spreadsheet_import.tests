import test_tabs { BrowserTab, css, open_tab }
import ../rules/samples { plaque, sized }
import ../visits { cells_in, headline, import_csv, open_with, saved_project, set, total }

with test_tabs

test "an exported list is imported elsewhere, twice, and each object is there once" {
  tab = open_with([plaque("A", set: "Pair"), plaque("Ẹ̀gbẹ́", set: "Pair")])
  tab.click("Objects")
  tab.click("Export CSV")
  exported = tab.downloads()[0].text()
  other = open_with([])
  other.click("Objects")
  expect import_csv(other, exported) == []
  expect other.is_visible("Added 2 objects, and updated 0.")
  expect import_csv(other, exported) == []
  expect other.is_visible("Added 0 objects, and updated 2.")
  expect cells_in(other, 2) == ["A", "Ẹ̀gbẹ́"] and cells_in(other, 7) == ["Pair", "Pair"]
  other.click("Undo")
  expect headline(other)[0] == "0 objects"
}

test "a file with a mistake changes nothing, and a column that isn't used is named" {
  tab = open_with([])
  tab.click("Objects")
  expect import_csv(tab, "Title,Institution,City,Material\nA,M,L,wood\nB,M,,wood\n")
    == ["Row 3: it needs a city."]
  expect tab.is_disabled("Undo")
  expect import_csv(tab, "Title,Institution,City,Material,Height mm\nA,M,L,wood,400\n") == []
  expect tab.is_visible("These columns weren't used: Height mm.")
}

test "a repeated number stops an import, and a repeated title is pointed out" {
  tab = open_with([])
  tab.click("Objects")
  headings = "Title,Number,Institution,City,Material\n"
  expect import_csv(tab, headings + "A,7,M,L,brass\nB,7,M,L,brass\n")
    == ["Row 3: it has the same institution and number as row 2."]
  expect tab.is_disabled("Undo")
  expect import_csv(tab, headings + "A,,M,L,brass\n".repeat(3)) == []
  expect tab.is_visible(
    "These rows repeat a title, with no number to tell the two apart, and were added as other objects: 3 and 4."
  )
  expect cells_in(tab, 2) == ["A", "A", "A"]
}

test "another plaque doesn't overwrite the one that's there, and can be added with a number" {
  tab = open_with([sized(plaque("Plaque", value: 1_400_000), 49, 38, 8)])
  tab.click("Objects")
  headings = "Title,Institution,City,Material,Height cm,Width cm,Depth cm,Value,Number\n"
  row = "Plaque,Mill Museum,Leeds,brass,43,20,5,420000,"
  expect import_csv(tab, headings + row) is [problem]
    and problem.starts_with("Row 2: it has no number")
  expect import_csv(tab, headings + row + "A2") == []
  expect cells_in(tab, 5) == ["$1,400,000", "$420,000"]
}

// The objects that are shipped, those that are unresolved, and the total.
fn outcome(tab: BrowserTab) -> List<Text> { tab.texts(css(".figures dd"))[..2] + [total(tab)] }

const plaques =
  "Title,Institution,City,Material,Height cm,Width cm,Depth cm,Weight kg,Value,Release date"

const unmeasured_plaque = "Plaque,Mill Museum,Leeds,brass,,,,,,"
const measured_plaque = "Plaque,Mill Museum,Leeds,brass,49,38,8,17,1400000,2027-03-01"

fn open_with_measured_plaque() -> BrowserTab {
  tab = open_with([])
  tab.click("Objects")
  expect import_csv(tab, "{plaques}\n{measured_plaque}\n") == []
  tab
}

// A file of two rows. The test is run with them in each order.
fn either_way_up(headings: Str, one: Str, other: Str) -> Text {
  each("{headings}\n{one}\n{other}\n", "{headings}\n{other}\n{one}\n")
}

test "a plaque that isn't measured yet is added beside the one that is, and only once" {
  tab = open_with_measured_plaque()
  expect import_csv(tab, either_way_up(plaques, unmeasured_plaque, measured_plaque)) == []
  expect outcome(tab) == ["1 object", "1 more unresolved", "$11,699"]
  before = saved_project(tab)
  expect import_csv(tab, either_way_up(plaques, unmeasured_plaque, measured_plaque)) == []
  expect tab.is_visible("Added 0 objects, and updated 2.") and saved_project(tab) == before
}

test "the row with a plaque's measurements revalues it, beside one that has none" {
  tab = open_with_measured_plaque()
  revalued = measured_plaque.replace("1400000", "1500000")
  expect import_csv(tab, either_way_up(plaques, unmeasured_plaque, revalued)) == []
  expect outcome(tab) == ["1 object", "1 more unresolved", "$12,049"]
  expect saved_project(tab).artworks.map(it => it.details.value) == [some(1_500_000), none]
}

test "the row with a plaque's measurements lays it flat, beside one that has none" {
  tab = open_with_measured_plaque()
  file = either_way_up("{plaques},Lying flat", "{unmeasured_plaque},", "{measured_plaque},yes")
  expect import_csv(tab, file) == []
  expect outcome(tab) == ["1 object", "1 more unresolved", "$11,719"]
  expect saved_project(tab).artworks.map(it => it.details.is_flat) == [true, false]
}

fn drummer(title: Str, number: Str, height: Int) -> Text {
  "Number,{plaques}\n{number},{title},Mill Museum,Leeds,brass,{height},37,7,7.4,380000,2027-03-01\n"
}

test "a fragment doesn't overwrite another that has its number, and is added under its own" {
  tab = open_tab("/?screen=objects")
  expect import_csv(tab, drummer("Drummer (upper half)", "13.9", 24)) == []
  expect import_csv(tab, drummer("Drummer (lower half)", "13.9", 23)) == [
    "Row 2: it would change both the title and the measurements of “Drummer (upper half)”, which has its number. If it's the same object, correct it on the page. If it's another, give it its own number.",
  ]

  expect import_csv(tab, drummer("Drummer (lower half)", "13.9b", 23)) == []
  expect saved_project(tab).artworks[27..].map(it => Text(it.details.title))
    == ["Drummer (upper half)", "Drummer (lower half)"]
}

test "a numbered row that changes just the title, or just the measurements, updates its object" {
  (title, height) = each(("Drummer (top)", 24), ("DRUMMER (upper half)", 23))
  tab = open_tab("/?screen=objects")
  expect import_csv(tab, drummer("Drummer (upper half)", "13.9", 24)) == []
  expect import_csv(tab, drummer(title, "13.9", height)) == []
  expect saved_project(tab).artworks[27..]
      .map(it => "{it.details.title} {it.details.height else 1}")
    == ["{title} {height}.0"]
}

fn row_numbers(problems: [Text]) -> List<Int> {
  problems.filter_map(problem => problem.cut(':').0.strip_prefix("Row ")?.to_int())
}

test "an export from before a renaming is refused, until its rows have the new name" {
  (was, now, rows, holder): (Str, Str, List<Int>, Str) = each(
    (
      "Thameside Museum",
      "Thameside Gallery",
      [2, 3, 4, 7, 8, 9, 11],
      "Thameside Gallery in London",
    ),
    ("London", "Southwark", [2, 3, 4, 5, 6, 7, 8, 9, 10, 11], " in Southwark"),
  )

  tab = open_tab("/?screen=objects")
  tab.click("Export CSV")
  exported = tab.downloads()[0].text()
  tab.click("Lenders")
  set(tab, "Name of {was}", now)
  tab.click("Objects")
  problems = import_csv(tab, exported)
  expect row_numbers(problems) == rows and problems.all(it => it.contains(holder))
  expect saved_project(tab).artworks.size == 27 and total(tab) == "$164,902"
  expect import_csv(tab, exported.replace(was, now)) == []
  expect tab.is_visible("Added 0 objects, and updated 27.") and total(tab) == "$164,902"
}

test "an object isn't added at a second institution, unless a measurement shows it to be another" {
  tab = open_tab("/?screen=objects")
  start = "Title,Number,Institution,City,Material,Height cm,Width cm,Depth cm\nHorn player,TM 49.46,Mill Museum,Leeds,brass,"
  for sides in ["62,24,18", ",,"] {
    expect import_csv(tab, start + sides) == [
      "Row 2: “Horn player” is already in the budget with that number, at Thameside Museum in London. If it's the same object, put that institution and city in the row. If it's another, add it on the page.",
    ]
  }

  expect import_csv(tab, start + "60,24,18") == []
  expect saved_project(tab).artworks.size == 28
}

const cut_file = "Title,Number,Institution,City,Value,Release date\nHead of a Queen Mother,1972.340,Back Bay Museum of Art,Boston,65000"

test "a file that's cut short in a value is refused, and the head stays unresolved" {
  tab = open_tab("/?screen=objects")
  expect import_csv(tab, cut_file) == [
    "Row 2: it has fewer cells than there are columns, and the file ends there with no line break. The file may have been cut short.",
  ]

  tab.click("Shipments")
  expect tab.has_text(css(".unresolved li", showing: "Queen Mother"), "$6,500,000")
}

test "a last row is taken if it has all its cells, or a line break" {
  tab = open_tab("/?screen=objects")
  expect import_csv(tab, cut_file + each("00,2027-07-19", "00,", "00\n", "00\r\n")) == []
  expect tab.is_visible("Added 0 objects, and updated 1.") and total(tab) == "$164,902"
}

const fewest_headings = "Title,Institution,City,Material\n"

test "twelve problems are listed, and any more are counted" {
  (rows, rest): (Size, List<Text>) = each((14, ["And 2 more."]), (12, []))
  expect import_csv(open_with([]), fewest_headings + "Plaque,Mill Museum,,brass\n".repeat(rows))
    == List.filled_by(12, at => "Row {at + 2}: it needs a city.") + rest
}

test "twelve rows that repeat a title are named, and any more are counted" {
  tab = open_with([])
  expect import_csv(tab, fewest_headings + "Plaque,Mill Museum,Leeds,brass\n".repeat(15)) == []
  expect tab.is_visible("Added 15 objects, and updated 0.")
  expect outcome(tab) == ["0 objects", "15 more unresolved", "$0"]
  expect tab.is_visible(
    "These rows repeat a title, with no number to tell the two apart, and were added as other objects: 3, 4, 5, 6, 7, 8, 9, 10, 11, 12, 13, 14 and 2 more."
  )
}

test "a file in Latin-1 is refused, with advice on saving it" {
  tab = open_with([])
  e_circumflex: [u8] = [0xea]
  file = concat([fewest_headings, "T", e_circumflex, "te,Mill Museum,Leeds,brass\n"])
  expect import_csv(tab, file) == ["It can't be read as text. In Excel, save it as “CSV UTF-8”."]
  expect saved_project(tab).artworks == []
}
