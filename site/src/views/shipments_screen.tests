// Which shipments are marked to fly apart, on this screen and in the budget.
import csv
import random
import test_tabs { BrowserTab, css, open_tab }
import ../rules/cells { read_amount }
import ../rules/project { Entry }
import ../rules/samples { plaque, project_of, sized, weighing }
import ../rules/units { Name, Value }
import ../visits { open_project, open_with, total }
import ../wording { listed }

with test_tabs

// Each marked shipment's name, and then what it says.
fn marks(tab: BrowserTab) -> List<Text> {
  tab.texts(css(".shipment:has(.apart) :is(h3, .apart)")).chunks(2).map(pair => pair.join(": "))
}

// The budget's warnings about aircraft. Its packing lists have to have the marks that the Shipments
// screen has, and its spreadsheet the warnings that are printed.
fn warnings(tab: BrowserTab) -> List<Text> {
  on_screen = marks(tab)
  tab.click("Budget")
  tab.click("Include packing lists")
  tab.click("Download CSV")
  expect marks(tab) == on_screen
  notes = csv.rows(tab.downloads()[0].text(), ',').filter(row => row[2] == "Note")
  expect notes.map(row => row[3]) == tab.texts(css(".caveat"))
  tab.texts(css(".caveat")).filter(it => it.contains("aircraft"))
}

// A plaque of 49 × 38 × 8 cm and 17 kg. A 40 kg limit lets one go in a shipment, but not two.
fn plaque_worth(value: Value, release: Str = "2027-03-01", city: Name = "London") -> Entry {
  weighing(sized(plaque("Plaque", value: value, release: release, city: city), 49, 38, 8), 17)
}

test "the example's leopards are kept off one aircraft, at the same cost" {
  tab = open_tab("/")
  expect tab.count(css(".shipment")) == 7 and total(tab) == "$164,902"
  expect marks(tab) == [
    "London 2: Must fly apart from London 3, on a different aircraft.",
    "London 3: Must fly apart from London 2, on a different aircraft.",
  ]

  expect warnings(tab) == [
    "London 2 and London 3 leave on 20 Sep 2027 and are worth $6,720,000 together, over the insurer's limit of $5,000,000, so each must fly on a different aircraft.",
  ]

  tab.set_printing(true)
  expect marks(tab).size == 2 and tab.has_text(css(".sheet"), "$6,720,000 together")
}

test "the marks follow the limit that's being tried" {
  tab = open_tab("/")
  for _ in 0..2 { tab.press_in("Insurer's limit", "right") }
  expect tab.has_text(css(`[aria-label="London 2"] .gauges`), "$6,720,000 of $7,000,000")
  expect marks(tab) == [
    "Boston 1: Must fly apart from Boston 2, on a different aircraft.",
    "Boston 2: Must fly apart from Boston 1, on a different aircraft.",
  ]
}

test "shipments that only their weight parts are marked by the limit that's being tried" {
  var entered = project_of([plaque_worth(3_000_000), plaque_worth(3_000_000)])
  entered.terms.limits.shipment_weight = 40
  tab = open_project(entered)
  expect marks(tab).size == 2
  tab.press_in("Insurer's limit", "right")
  expect tab.count(css(".shipment")) == 2 and marks(tab) == []
}

test "three shipments each name the other two, and another city or day doesn't count" {
  tab = open_with(
    List.filled(3, plaque_worth(3_000_000))
      + [plaque_worth(3_000_000, city: "Berlin"), plaque_worth(3_000_000, release: "2027-03-02")]
  )

  expect tab.count(css(".shipment")) == 5
  expect marks(tab) == [
    "London 1: Must fly apart from London 2 and London 3, on a different aircraft.",
    "London 2: Must fly apart from London 1 and London 3, on a different aircraft.",
    "London 3: Must fly apart from London 1 and London 2, on a different aircraft.",
  ]

  expect warnings(tab) == [
    "London 1, London 2 and London 3 leave on 15 Mar 2027 and are worth $9,000,000 together, over the insurer's limit of $5,000,000, so each must fly on a different aircraft.",
  ]
}

test "exactly the limit may share an aircraft, and a dollar more may not" {
  (value, marked): (Value, Int) = each((2_500_000, 0), (2_500_001, 2))
  var entered = project_of([plaque_worth(2_500_000), plaque_worth(value)])
  entered.terms.limits.shipment_weight = 40
  tab = open_project(entered)
  expect tab.texts(css(".leaves")) == ["Leaves 15 Mar 2027", "Leaves 15 Mar 2027"]
  expect marks(tab).size == marked
  expect warnings(tab).map(it => it.contains("$5,000,001 together"))
    == List.filled(marked / 2, true)
}

// A shipment, as its card gives it.
data Card { name: Text, city: Text, day: Text, value: Int }

fn cards(tab: BrowserTab) -> List<Card> {
  tab.texts(css(".shipment :is(h3, .leaves strong, .gauge:first-child span)")).chunks(3).map(it => {
    value = read_amount(it[2].cut(' ').0, "$") else panic("it's an amount")
    Card { name: it[0], city: it[0].cut(' ').0, day: it[1], value }
  })
}

test "shipments are marked just when those from their city on their day are over the limit" {
  var rng = random.new(each(0..30))
  values: List<Value> = [1_000_000, 2_500_000, 2_500_001, 5_000_000]
  var entered = project_of(
    List.filled_by(
      2 + rng.below(7),
      _ => plaque_worth(
        values[rng.below(4)],
        release: ["2027-03-01", "2027-03-02"][rng.below(2)],
        city: if rng.below(3) == 0 { "Berlin" } else { "London" },
      ),
    )
  )

  entered.terms.limits.shipment_weight = if rng.below(2) == 0 { 40 } else { 1500 }
  entered.terms.timing.longest_wait = if rng.below(2) == 0 { 0 } else { 60 }
  tab = open_project(entered)
  shown = cards(tab)
  var expected = List<Text>(), days = Set<Text>()
  for card in shown {
    together = shown.filter(it => it.city == card.city and it.day == card.day)
    value = together.sum(it => it.value)
    if value <= 5_000_000 { continue }
    others = listed(together.filter(it => it != card).map(it => it.name))
    expected.push("{card.name}: Must fly apart from {others}, on a different aircraft.")
    names = listed(together.map(it => it.name))
    days.add("{names} leave on {card.day} and are worth ${value.with_commas()} together")
  }

  expect not shown.is_empty() and marks(tab) == expected
  expect warnings(tab).map(it => Text(it.cut_text(", over").0)).sorted()
    == days.map(it => it).sorted()
}
