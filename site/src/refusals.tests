// Changes that would break a booking, by each way that there is to make one.
import json
import test_tabs { BrowserTab, css, in_row, open_tab, role }
import ./example { example }
import ./rules/samples { booked, lying_flat, plaque, project_of, sized }
import ./visits {
  book, import_csv, on_card, open_project, saved_project, set, set_saved_text, turn,
}

with test_tabs

fn open_booked(screen: Str, on: Str = "2027-04-26") -> BrowserTab {
  tab = open_project(booked(example(), "London 1", on))
  tab.click(screen)
  tab
}

test "a booked object isn't removed, and nor is any that's ticked with it" {
  tab = open_booked("Objects")
  before = saved_project(tab)
  for title in ["Horn player", "Male leopard"] { tab.click(in_row(title, role(:checkbox))) }
  tab.click("Remove")
  expect tab.is_visible("London 1 is booked, so “Horn player” can't be removed.")
  expect saved_project(tab) == before and tab.is_disabled("Undo")
  tab.click(in_row("Horn player", role(:checkbox)))
  tab.click("Remove")
  expect saved_project(tab).artworks.size == before.artworks.size - 1
}

test "a form's change that would break a booking is refused, and the form keeps what was typed" {
  (label, typed, reason) = each(
    ("Height (cm)", "63", ", so the measurements of “Horn player” can't change."),
    ("Depth (cm)", "17.5", ", so the measurements of “Horn player” can't change."),
    ("Weight (kg)", "13.4", ", so the weight of “Horn player” can't change."),
    ("Material", "beadwork", ", so the material of “Horn player” can't change."),
    ("Institution", "Abbey", ", so the institution or city of “Horn player” can't change."),
    ("City", "Leeds", ", so the institution or city of “Horn player” can't change."),
    ("Width (cm)", "", ", so “Horn player” needs its measurements."),
    ("Agreed value ($)", "", ", so “Horn player” needs its agreed value."),
    ("Release date", "", ", so “Horn player” needs its release date."),
    (
      "Release date",
      "2027-04-27",
      " for 26 Apr 2027, so “Horn player” can't be released after that.",
    ),
    (
      "Agreed value ($)",
      "1070001",
      ", and would be over a limit. With this change it is worth $5,000,001, and the insurer's limit for a shipment is $5,000,000.",
    ),
  )

  tab = open_booked("Objects")
  before = saved_project(tab)
  tab.click("Horn player")
  tab.type(role(:field, label), typed)
  tab.click("Save")
  expect tab.texts(css(".form-error")) == ["Not saved. London 1 is booked{reason}"]
  expect tab.value(role(:field, label)) == typed and saved_project(tab) == before
  tab.press("escape")
  expect tab.is_visible("Keep editing")
}

test "any other change to a booked object goes through, and shows on the packing list" {
  tab = open_booked("Objects")
  tab.click("Horn player")
  tab.type(role(:field, "Release date"), "2027-04-26")
  tab.type(role(:field, "Agreed value ($)"), "1,070,000")
  tab.type(role(:field, "Title"), "Trumpeter")
  tab.click("Save")
  tab.click("Budget")
  tab.click("Include packing lists")
  expect tab.has_text(css(`[aria-label="London 1"] .piece`, showing: "Trumpeter"), "$1,070,000")
  expect tab.has_text(css(`[aria-label="London 1"] .gauges`), "$5,000,000 of $5,000,000")
}

test "a booked object isn't laid flat if that would resize its crate" {
  tab = open_booked("Objects")
  before = saved_project(tab)
  turn(tab, "Horn player")
  expect tab.texts(css(".form-error")) == [
    "Not saved. London 1 is booked, so “Horn player” can't be laid flat. That would change a booked crate to 78 × 40 × 44 cm.",
  ]
  expect tab.is_checked("Travels lying flat") and saved_project(tab) == before
}

test "nor is one that was booked flat stood up" {
  tab = open_tab("/")
  turn(tab, "Carved palace door")
  tab.click("Shipments")
  book(tab, "Berlin 3", "2027-12-06")
  tab.reload()
  before = saved_project(tab)
  turn(tab, "Carved palace door")
  expect tab.texts(css(".form-error")) == [
    "Not saved. Berlin 3 is booked, so “Carved palace door” can't be stood up. That would change a booked crate to 116 × 29 × 238 cm.",
  ]
  expect saved_project(tab) == before
}

test "a booked object is laid flat if its crate stays the same size, and its card says so" {
  tab = open_project(booked(example(), "Leiden 1", "2027-05-31"))
  crates = on_card(tab, "Leiden 1", ".crate")
  turn(tab, "Coral bead crown")
  tab.reload()
  tab.click("Shipments")
  expect on_card(tab, "Leiden 1", ".badge") == ["Booked", "Lying flat"]
  expect on_card(tab, "Leiden 1", ".crate") == crates
}

test "a limit is refused if a booking would be over it, and allowed if it would be just at it" {
  (label, over, at, reason) = each(
    ("Most value in a shipment", "4,979,999", "4,980,000", "is worth $4,980,000"),
    ("Tallest crate", "87", "88", "The crate for “Horn player” would be 40 × 34 × 88 cm"),
  )

  tab = open_booked("Terms")
  set(tab, label, over)
  expect tab.has_text(
    css(".field-error"),
    "Not saved. London 1 is booked, and would be over a limit.",
  )
  expect tab.has_text(css(".field-error"), reason)
  expect tab.value(role(:field, label)) == over and tab.is_disabled("Undo")
  expect tab.texts(role(:alert)).size == 1
  set(tab, label, at)
  expect tab.count(css(".field-error")) == 0 and not tab.is_disabled("Undo")
}

test "a limit that's refused as its screen is left still says so" {
  tab = open_booked("Terms")
  tab.type(role(:field, "Tallest crate"), "87")
  tab.click("Shipments")
  expect tab.has_text(css("body"), "London 1 is booked, and would be over a limit.")
  expect tab.is_disabled("Undo")
}

test "each of the carrier's other limits is refused too" {
  tab = open_booked("Terms")
  labels = ["Longest crate", "Widest crate", "Heaviest crate", "Heaviest shipment"]
  for label in labels { set(tab, label, "20") }
  expect tab.texts(css(".field-error")).count(it => it.contains("London 1 is booked")) == 4
  expect tab.is_disabled("Undo")
}

test "a booked object's form shows the crate that it was booked with" {
  tab = open_booked("Terms")
  set(tab, "Brass or iron", "50")
  tab.click("Objects")
  tab.click("Horn player")
  expect tab.texts(css(".preview p")) == ["40 × 34 × 88 cm, 30 kg", "With 5 cm of foam all round"]
}

test "the slider offers no limit that a booking is over" {
  tab = open_booked("Shipments", on: "2027-09-20")
  tab.press_in("Insurer's limit", "home")
  expect tab.attribute("Insurer's limit", "aria-valuetext") == "$5,000,000"
}

test "a limit that's being tried is dropped when another tab books a shipment that's over it" {
  tab = open_tab("/")
  tab.press_in("Insurer's limit", "left")
  expect tab.attribute("Insurer's limit", "aria-valuetext") == "$4,000,000"
  set_saved_text(tab, json.encode(booked(example(), "London 1", "2027-04-26")))
  expect tab.attribute("Insurer's limit", "aria-valuetext") == "$5,000,000"
  expect tab.count(css(".shipment")) == 7 and tab.count(css(".outcome")) == 0
}

fn file_of(rows: [Str]) -> Text {
  "Title,Number,Institution,City,Material,Height cm,Value,Release date\n" + rows.join("\n")
}

test "a file that would break a booking is refused whole, naming each row that would" {
  file = file_of([
    "New bell,N1,Thameside Museum,London,brass,20,,",
    "Horn player,TM 49.46,Thameside Museum,London,,63,,",
    "Male leopard,TM 24.1,Thameside Museum,London,,48,,",
    "Plaque: Mudfish,HC 1904.7,Harcourt College,London,,,,2027-04-27",
  ])

  expect import_csv(open_booked("Objects"), file) == [
    "Row 3: London 1 is booked, so the measurements of “Horn player” can't change.",
    "Row 5: London 1 is booked for 26 Apr 2027, so “Plaque: Mudfish” can't be released after that.",
  ]
}

test "a file's values are judged together, and only the rows that raise them are named" {
  (mudfish, named_rows): (Str, List<Text>) = each(("390000", []), ("390001", ["Row 2"]))
  file = file_of([
    "Horn player,TM 49.46,Thameside Museum,London,,,1100000,",
    "Plaque: Mudfish,HC 1904.7,Harcourt College,London,,,{mudfish},",
    "Male leopard,TM 24.1,Thameside Museum,London,,,3300000,",
  ])

  tab = open_booked("Objects")
  before = saved_project(tab)
  problems = import_csv(tab, file)
  expect problems.map(it => Text(it.cut(':').0)) == named_rows
  expect problems.is_empty() == (saved_project(tab) != before)
  expect problems.all(it => it.contains("London 1 is booked") and it.contains("$5,000,001"))
}

test "an unnumbered row that would remeasure a booked object names the booking" {
  tab = open_project(booked(project_of([plaque("A")]), "Leeds 1", "2027-03-01"))
  tab.click("Objects")
  expect import_csv(tab, file_of(["A,,Mill Museum,Leeds,,41,,"])) == [
    "Row 2: it has no number, and would change the measurements of “A”. It's booked in Leeds 1, so they can't change. If it's another, add it with a number.",
  ]
}

test "a row that would put another object in a booked one's place names the booking" {
  file = file_of(["Bell,TM 49.46,Thameside Museum,London,,20,,"])
  expect import_csv(open_booked("Objects"), file) == [
    "Row 2: it would change both the title and the measurements of “Horn player”, which has its number. If it's the same object, cancel the booking of London 1 and correct it on the page. If it's another, give it its own number.",
  ]
}

test "a file that would resize a booked crate names just the rows that turn something in it" {
  // All three share a crate. B has been laid flat since it was booked, and C is the same either
  // way.
  (a, b) = (sized(plaque("A"), 15, 14, 10), sized(plaque("B"), 13, 10, 10))
  var entered = booked(project_of([a, b, sized(plaque("C"), 10, 13, 10)]), "Leeds 1", "2027-03-01")
  entered.update(2, lying_flat(b))
  tab = open_project(entered)
  tab.click("Objects")
  rows = ["C", "B", "A"].map(title => "\n{title},Mill Museum,Leeds,yes")
  expect import_csv(tab, "Title,Institution,City,Lying flat" + rows.join("")) == [
    "Row 4: Leeds 1 is booked, so “A” can't be laid flat. That would change a booked crate to 70 × 31 × 36 cm.",
  ]
  expect saved_project(tab) == entered
}

test "what Export CSV gave can be imported over a booking, and changes nothing" {
  tab = open_booked("Objects")
  tab.click("Export CSV")
  expect import_csv(tab, tab.downloads()[0].text()) == []
  expect tab.is_visible("Added 0 objects, and updated 27.") and tab.is_disabled("Undo")
}

test "three objects that can't be removed are named, and any more are counted" {
  tab = open_booked("Objects")
  for title in [
    "Plaque: Oba with attendants", "Plaque: Warrior chief", "Plaque: Portuguese trader",
    "Plaque: Mudfish", "Hip pendant of a leopard's face", "Horn player",
  ] {
    tab.click(in_row(title, role(:checkbox)))
  }

  tab.click("Remove")
  named = ["Oba with attendants", "Warrior chief", "Portuguese trader"].map(
    subject => "London 1 is booked, so “Plaque: {subject}” can't be removed."
  )
  expect tab.is_visible("{named.join(" ")} And 3 more.") and saved_project(tab).artworks.size == 27
}
