import csv
import test_tabs { BrowserTab, css, role }
import ../rules/lenders { Agreement }
import ../rules/samples { plaque, project_of, sized }
import ../rules/units { Value }
import ../visits { budget_rows, open_project, open_with }

with test_tabs

// By themselves, a plaque costs $7,025, and these two from Leeds cost $8,970 (rules/budget.tests).
fn open_budget() -> BrowserTab {
  var entered = project_of([
    plaque("A"),
    plaque("B", value: 300_000, institution: "Other"),
    plaque("C", release: "2027-05-01", institution: "Abbey", city: "Ghent"),
    plaque("D", value: none),
  ])

  entered.change_lender(1, it => it.agreement = Agreement { crates: 50, couriers: 100 })
  entered.change_lender(3, it => it.agreement = Agreement { insurance: 100 })
  entered.change_city(1, it => it.is_quoted = true)
  entered.terms.naira_per_unit = 2
  tab = open_project(entered)
  tab.click("Budget")
  tab
}

test "the summary adds up the cities, and says what it leaves out" {
  tab = open_budget()
  expect tab.texts(css(".lead, .caveat")) == [
    "Bringing them home costs $15,995. The lenders have agreed to bear $1,403, which leaves $14,592 (₦29,184) for Benin City.",
    "This leaves out 1 object, listed at the end as unresolved.",
    "The rates from Ghent are estimates, and haven't been quoted.",
  ]

  expect budget_rows(tab, "By lending city") == [
    "Leeds | 2 objects in 1 shipment | $8,970 | $1,053 | $7,917",
    "Ghent | 1 object in 1 shipment | $7,025 | $350 | $6,675",
    "Total | 3 objects in 2 shipments | $15,995 | $1,403 | $14,592",
  ]

  expect tab.texts(css(".bars .amount")) == ["$1,251", "$594", "$6,760", "$1,750", "$360", "$5,280"]
  expect tab.attribute(role(:img, "Lenders bear $350"), "style") == "width: 25%;"
  expect tab.attribute(css(`[aria-label="Lenders bear $350"] div`), "style") == "width: 20%;"
  expect tab.texts(css(".unresolved h3")) == ["D"]
}

test "each city lists its shipments, and what each institution has agreed to bear" {
  tab = open_budget()
  expect tab.texts(css(".city :is(header > *, li, h4)")) == [
    "Leeds",
    "$8,970",
    "Leeds 1 leaves 15 Mar 2027 with 2 objects, insured for $400,000, and costs $8,970.",
    "Mill Museum",
    "Other",
    "Ghent",
    "$7,025",
    "Ghent 1 leaves 15 May 2027 with 1 object, insured for $100,000, and costs $7,025.",
    "Abbey",
  ]

  expect budget_rows(tab, "Mill Museum") == [
    "Crates | 1 crate, 1.2 m² | $417 | 50% $208 | $209",
    "Air freight | 22 kg chargeable, at $9.00 | $198 | not agreed | $198",
    "Couriers | On 1 shipment | $845 | in full $845 | $0",
    "Insurance | 0.35% of $100,000 | $350 | not agreed | $350",
    "Permits | 1 export permit | $120 | not agreed | $120",
    "Handling | 1 crate, 1 arrival | $760 | not agreed | $760",
    "Total | 1 object | $2,690 | $1,053 | $1,637",
  ]
}

test "the spreadsheet has a row for each cost, and they add up to the total" {
  tab = open_budget()
  tab.click("Download CSV")
  lines = tab.downloads()[0].text().lines().map(line => Text(line))
  expect lines[1] == `Leeds,Mill Museum,Crates,"1 crate, 1.2 m²",USD,417,50,208,209`

  // Three institutions have six costs each, and the notes come after those.
  expect lines[1..19].sum(line => line.cut_last(',').1?.to_int() else panic("not a number"))
    == 14_592
}

test "the spreadsheet ends with what its figures leave out, and which rates are estimates" {
  tab = open_budget()
  tab.click("Download CSV")
  expect tab.downloads()[0].text().lines()[19..] == [
    `,,Note,"This leaves out 1 object, listed at the end as unresolved.",,,,,`,
    `,,Note,"The rates from Ghent are estimates, and haven't been quoted.",,,,,`,
    `Leeds,Mill Museum,Unresolved,D: It still needs its agreed value.,,,,,`,
  ]
}

test "every warning and unresolved object in the printed budget is in the spreadsheet too" {
  values: List<Value?> = [100_000, none, 5_000_001]
  var entered = project_of([
    plaque("First", value: values[each(0..3)]),
    plaque("Second", value: values[each(0..3)], city: "Ghent"),
  ])

  entered.change_city(1, it => it.is_quoted = true)
  if each(false, true) { entered.change_city(2, it => it.is_quoted = true) }
  tab = open_project(entered)
  tab.click("Budget")
  tab.click("Download CSV")
  sheet = csv.rows(tab.downloads()[0].text(), ',')
  expect sheet.filter(row => row[2] == "Note").map(row => row[3]) == tab.texts(css(".caveat"))
  expect sheet.filter(row => row[2] == "Unresolved").map(row => row[3])
    == tab.texts(css(".unresolved :is(h3, .reason)")).chunks(2).map(pair => pair.join(": "))
}

test "a printout has the document, with its packing lists if they're wanted, and no controls" {
  tab = open_budget()
  tab.click("Include packing lists")
  tab.set_printing(true)
  expect tab.texts(css(".shipment h3")) == ["Leeds 1", "Ghent 1"]
    and budget_rows(tab, "Abbey").size == 7
  expect tab.texts(css("button, h1")) == []
}

test "thirty cities all show, and so does none" {
  tab = open_with(List.filled_by(30, at => plaque("A", city: "City {at}")))
  tab.click("Budget")
  expect budget_rows(tab, "By lending city").size == 31
  empty = open_with([])
  empty.click("Budget")
  expect empty.is_visible("There's nothing to cost until an object is ready to ship.")
}

test "the basis of a cost counts bulk, ivory and only that institution's shipments" {
  // With ivory's padding, the crate is a cube of one metre.
  var tusk = sized(plaque("Tusk"), 64, 74, 74)
  tusk.details.material = :ivory
  tab = open_with([tusk, plaque("B", release: "2029-01-01", institution: "Other")])
  tab.click("Budget")
  expect tab.texts(css(`table[aria-label="Mill Museum"] td:nth-child(2)`)) == [
    "1 crate, 6.0 m²",
    "167 kg chargeable, at $9.00",
    "On 1 shipment",
    "0.35% of $100,000",
    "1 export permit, 1 CITES",
    "1 crate, 1 arrival",
    "1 object",
  ]
}

test "the printed budget says why a set is parted" {
  tab = open_with([plaque("A", set: "Pair"), plaque("B", set: "Pair", city: "Ghent")])
  tab.click("Budget")
  expect tab.texts(css(".sheet .sets .reason"))
    == ["Its objects are in Leeds and Ghent, and a shipment leaves from one city."]
}
