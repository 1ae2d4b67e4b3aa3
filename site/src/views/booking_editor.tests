import csv
import test_tabs { BrowserTab, css, in_row, open_tab, role }
import ../rules/samples { plaque }
import ../visits {
  add_new_plaque, book, budget_rows, choose_file, crate_with, on_card, open_with, saved_project,
  set, total, turn,
}

with test_tabs

fn booked_names(tab: BrowserTab) -> List<Text> { tab.texts(css(".shipment:has(header .badge) h3")) }

test "a booked shipment leaves on its day, and says so on its card, its list and the budget" {
  tab = open_tab("/")
  tab.click("Book London 3")
  expect tab.value("Leaves on") == "2027-09-20"
  tab.click("Close")
  book(tab, "London 3", "2027-09-22")
  expect on_card(tab, "London 3", ":is(.badge, .leaves)") == ["Booked", "Leaves 22 Sep 2027"]
  expect on_card(tab, "London 2", ":is(.badge, .leaves)") == ["Leaves 20 Sep 2027"]
  expect on_card(tab, "London 2", ".piece").size == 3
  expect tab.count(css(".apart")) == 0 and total(tab) == "$164,902"

  tab.click("Budget")
  tab.click("Include packing lists")
  tab.click("Download CSV")

  // That's 715 + 519 + 3,080 + 10,500 + 270 + 2,560.
  line = "London 3 leaves 22 Sep 2027 with 1 object, insured for $3,000,000, and costs $17,644."
  expect tab.texts(css(".departures li:has(.badge)")) == ["{line} Booked"]
  expect booked_names(tab) == ["London 3"] and tab.count(css(".shipment button")) == 0
  expect csv.rows(tab.downloads()[0].text(), ',').filter(row => row[2] == "Booked")
    == [["London", "", "Booked", line, "", "", "", "", ""]]
}

test "any day from the last release onward will do, and an earlier one names the object" {
  tab = open_tab("/")
  book(tab, "Leiden 1", each("2027-05-16", "2027-01-01"))
  expect tab.texts(css(".field-error"))
    == ["Leiden 1 can't leave before 17 May 2027, when “Court official” is released."]
  expect booked_names(tab) == [] and tab.is_disabled("Undo")
  tab.type("Leaves on", "2027-05-17")
  tab.click(role(:button, "Book"))
  expect on_card(tab, "Leiden 1", ":is(.badge, .leaves)") == ["Booked", "Leaves 17 May 2027"]
  tab.click("Change booking of Leiden 1")
  tab.type("Leaves on", "2027-05-16")
  tab.click("Save")
  expect tab.has_text(css(".field-error"), "“Court official”")
  tab.type("Leaves on", "2027-12-31")
  tab.click("Save")
  expect on_card(tab, "Leiden 1", ":is(.badge, .leaves)") == ["Booked", "Leaves 31 Dec 2027"]
}

test "a day may be far beyond any release, and so may the planned one" {
  on = each("2201-01-14", "9999-12-31")
  tab = open_with([plaque("A", release: "2200-12-31")])
  book(tab, "Leeds 1", on)
  tab.reload()
  expect booked_names(tab) == ["Leeds 1"] and "{saved_project(tab).bookings[0].day}" == on
}

test "a booking keeps its crates as others are added and padded, until it's cancelled" {
  tab = open_tab("/")
  book(tab, "Leiden 1", "2027-05-31")
  add_new_plaque(tab, [
    ("Institution", "Rijnoever Museum"),
    ("City", "Leiden"),
    ("Agreed value ($)", "500000"),
    ("Release date", "2027-05-03"),
  ])

  expect on_card(tab, "Leiden 2", ":is(.leaves, .title)") == ["Leaves 17 May 2027", "New plaque"]
  expect total(tab) == "$173,033"
  tab.click("Terms")
  set(tab, "Brass or iron", "8")
  tab.click("Shipments")
  expect crate_with(tab, "Leiden 2", "New plaque")[0].starts_with("60 × 30 × 81 cm")
  expect crate_with(tab, "Leiden 1", "Court official")[0].starts_with("35 × 33 × 84 cm")
  tab.click("Cancel booking of Leiden 1")
  expect on_card(tab, "Leiden 1", ".leaves") == ["Leaves 31 May 2027"] and booked_names(tab) == []
  expect on_card(tab, "Leiden 1", ".piece").size == 4
  expect crate_with(tab, "Leiden 1", "Court official")[0].starts_with("41 × 39 × 90 cm")
}

test "a booking flies apart on its booked day, and no card offers Book while terms are tried" {
  tab = open_tab("/")
  book(tab, "London 1", "2027-09-20")
  expect tab.texts(css(".apart")) == [
    "Must fly apart from London 2 and London 3, on a different aircraft.",
    "Must fly apart from London 1 and London 3, on a different aircraft.",
    "Must fly apart from London 1 and London 2, on a different aircraft.",
  ]

  tab.click("Budget")
  expect tab.has_text(css(".sheet"), "are worth $11,700,000 together")
  tab.click("Shipments")
  kept = on_card(tab, "London 1", ":is(header, .packing, .costs)")
  for _ in 0..2 { tab.press_in("Insurer's limit", "right") }
  expect tab.attribute("Insurer's limit", "aria-valuetext") == "$7,000,000"
  expect on_card(tab, "London 1", ":is(header, .packing, .costs)") == kept
  expect on_card(tab, "London 2", ".title").count(it => it.ends_with("ale leopard")) == 2
  expect tab.count(css(".shipment button")) == 0
  for _ in 0..2 { tab.press_in("Insurer's limit", "left") }
  expect tab.is_visible("Book London 2")
}

// What another tab does to the budget, which has just the objects A and B.
type Meanwhile =
  | retitle
  | change_rates
  | revalue
  | remove_one
  | remove_all
  | pad
  | lay_flat
  | delay
  | book

fn interfere(other: BrowserTab, step: Meanwhile) {
  match step {
    :retitle | :revalue => {
      other.click("Objects")
      other.click("A")
      other.type(if step == :retitle { "Title" } else { "Agreed value ($)" }, "7")
      other.click("Save")
    }
    :remove_one | :remove_all => {
      other.click("Objects")
      other.click(in_row("B", role(:checkbox)))
      if step == :remove_all { other.click(css("tbody tr:first-child input")) }
      other.click("Remove")
    }
    :change_rates | :pad | :delay => {
      other.click("Terms")
      label = match step {
        :pad => "Brass or iron"
        :delay => "From release to leaving"
        else => "Making a crate"
      }

      set(other, label, "7")
    }
    :lay_flat => turn(other, "A")
    :book => book(other, "Leeds 1", "2027-04-01")
  }
}

test "if another tab changes the shipment while its form is open, nothing is booked" {
  (step, why): (Meanwhile, Str?) = each(
    (:retitle, none),
    (:change_rates, none),
    (:revalue, "its insured value is different"),
    (:remove_one, "it has other objects"),
    (:remove_all, "there's no longer a shipment of that name"),
    (:pad, "its crates are different"),
    (:lay_flat, "its crates are different"),
    (:delay, "it's planned for another day"),
    (:book, "it has been booked"),
  )

  tab = open_with([plaque("A"), plaque("B")])
  tab.click("Book Leeds 1")
  tab.type("Leaves on", "2027-06-01")
  interfere(open_tab("/"), step)
  before = saved_project(tab)
  tab.click(role(:button, "Book"))
  if why is some(reason) {
    expect tab.texts(css(".form-error")) == [
      "Nothing was booked. Leeds 1 has changed since this form opened: {reason}. Close the form, and look at it again.",
    ]
    expect saved_project(tab) == before and tab.value("Leaves on") == "2027-06-01"
  } else {
    expect on_card(tab, "Leeds 1", ":is(.badge, .leaves)") == ["Booked", "Leaves 1 Jun 2027"]
    expect (saved_project(tab).artworks, saved_project(tab).terms)
      == (before.artworks, before.terms)
  }
}

test "a form doesn't bring back a booking that another tab has cancelled" {
  tab = open_with([plaque("A")])
  book(tab, "Leeds 1", "2027-03-15")
  tab.click("Change booking of Leeds 1")
  open_tab("/").click("Cancel booking of Leeds 1")
  tab.click("Save")
  expect tab.has_text(css(".form-error"), "its booking has been changed or cancelled")
  expect saved_project(tab).bookings == []
}

test "an object's form that was open before another tab booked it can't break the booking" {
  tab = open_with([plaque("A")])
  tab.click("Objects")
  tab.click("A")
  tab.type("Height (cm)", "41")
  other = open_tab("/")
  book(other, "Leeds 1", "2027-03-15")
  tab.click("Save")
  expect tab.has_text(css(".form-error"), "Leeds 1 is booked") and tab.value("Height (cm)") == "41"
  expect on_card(other, "Leeds 1", ".crate span")[0] == "46 × 26 × 66 cm, 22 kg"
}

fn open_quoted() -> BrowserTab {
  tab = open_tab("/")
  book(tab, "London 1", "2027-04-26", quotes: [("Air freight", "2,092"), ("Insurance", "8715")])
  tab
}

fn quoted_costs(tab: BrowserTab) -> List<Text> {
  on_card(tab, "London 1", ".costs div:has(span) > *")
}

test "quotes replace their estimates, and the card and the budget say what's quoted" {
  tab = open_quoted()
  expect on_card(tab, "London 1", ".total") == ["$22,302"]
  expect quoted_costs(tab) == ["Air freight", "$2,092 quoted", "Insurance", "$8,715 quoted"]
  expect tab.texts(css(".figures dd"))[4..6] == ["$157,233", "lenders bear $84,924"]
  tab.click("Budget")
  expect budget_rows(tab).filter(row => row.contains("quoted")) == [
    "London | 10 objects in 3 shipments, with $10,807 quoted | $61,884 | $19,231 | $42,653",
    "Total | 23 objects in 7 shipments, with $10,807 quoted | $157,233 | $84,924 | $72,309",
    "Air freight | 142 kg chargeable, at $8.50, plus $1,700 quoted | $2,908 | not agreed | $2,908",
    "Insurance | 0.35% of $6,580,000, plus $7,700 quoted | $30,730 | 50% $15,365 | $15,365",
    "Total | 7 objects, with $9,400 quoted | $56,619 | $19,231 | $37,388",
    "Air freight | 22 kg chargeable, at $8.50, plus $392 quoted | $579 | not agreed | $579",
    "Insurance | 0.35% of $140,000, plus $1,015 quoted | $1,505 | not agreed | $1,505",
    "Total | 3 objects, with $1,407 quoted | $5,265 | $0 | $5,265",
  ]

  note = "Of the total of $157,233, $10,807 is quoted."
  expect tab.texts(css(".caveat")).has(note)
  expect tab.texts(css(".departures li:has(.badge)"))[0]
    .ends_with("$22,302, with $10,807 quoted. Booked")

  tab.click("Download CSV")
  sheet = csv.rows(tab.downloads()[0].text(), ',')
  expect sheet.any(row => row[2..4] == ["Note", note])
  expect sheet.filter(row => row[1] != "" and row[3].contains("quoted")).map(row => row[5])
    == ["2908", "30730", "579", "1505"]
  expect sheet[1..].sum(row => row[5].to_int() else 0) == 157_233
}

test "a quote stands when the rates change, and zero is a quote though a blank isn't" {
  tab = open_quoted()
  tab.click("Lenders")
  tab.type(css(`[aria-label="London"] [aria-label="Freight for each kg"]`), "17")
  tab.click("Shipments")
  expect on_card(tab, "London 1", ".total") == ["$22,302"]
  tab.click("Change booking of London 1")
  expect tab.value(role(:field, "Insurance")).replace(",", "") == "8715"
  tab.type(role(:field, "Couriers"), "0")
  tab.click("Save")
  expect on_card(tab, "London 1", ".total") == ["$16,142"]
  tab.click("Change booking of London 1")
  tab.type(role(:field, "Insurance"), "")
  tab.click("Save")
  expect quoted_costs(tab) == ["Air freight", "$2,092 quoted", "Couriers", "$0 quoted"]
  expect on_card(tab, "London 1", ".costs dd")[3] == "$17,430"
}

test "the form shows today's estimates, and each field quotes its own cost" {
  tab = open_with([plaque("A")])
  book(tab, "Leeds 1", "2027-03-15", quotes: [
    ("Crates", "1"), ("Air freight", "2"), ("Couriers", "3"), ("Insurance", "4"), ("Permits", "5"),
    ("Handling", "6"),
  ])

  expect tab.texts(css(".costs dd")) == [1, 2, 3, 4, 5, 6].map(amount => "${amount} quoted")
  tab.click("Change booking of Leeds 1")
  other = open_tab("/?screen=terms")
  set(other, "Making a crate", "300")
  expect tab.texts(css(".quotes small"))
    == ["$467", "$198", "$3,380", "$350", "$120", "$2,560"].map(it => "Estimate: {it}")
}

test "a quote has to be a whole amount" {
  tab = open_with([plaque("A")])
  book(tab, "Leeds 1", "2027-03-15", quotes: [("Crates", each("-1", "1.5", "soon"))])
  expect tab.count(css(".field-error")) == 1 and tab.is_disabled("Undo")
}

test "a budget whose only quote is zero still marks it" {
  tab = open_with([plaque("A")])
  book(tab, "Leeds 1", "2027-03-15", quotes: [("Couriers", "0")])
  tab.click("Budget")
  expect budget_rows(tab).filter(row => row.contains("quoted")) == [
    "Leeds | 1 object in 1 shipment, with $0 quoted | $3,645 | $0 | $3,645",
    "Total | 1 object in 1 shipment, with $0 quoted | $3,645 | $0 | $3,645",
    "Couriers | $0 quoted | $0 | not agreed | $0",
    "Total | 1 object, with $0 quoted | $3,645 | $0 | $3,645",
  ]
}

test "a booking and its quotes outlast a reload and a file, and Undo brings them back" {
  tab = open_quoted()
  card = on_card(tab, "London 1", ":is(header, .packing, .costs)")
  tab.reload()
  expect on_card(tab, "London 1", ":is(header, .packing, .costs)") == card
  expect booked_names(tab) == ["London 1"] and total(tab) == "$157,233"
  tab.click("Save to file")
  tab.click("New")
  tab.click("Replace")
  expect booked_names(tab) == [] and saved_project(tab).bookings == []
  tab.click("Open")
  choose_file(tab, ".json", tab.downloads()[0].text())
  expect on_card(tab, "London 1", ":is(header, .packing, .costs)") == card
  expect total(tab) == "$157,233"
  tab.click("Cancel booking of London 1")
  expect total(tab) == "$164,902" and quoted_costs(tab) == []
  tab.click("Undo")
  expect on_card(tab, "London 1", ":is(header, .packing, .costs)") == card
  expect total(tab) == "$157,233"
}
