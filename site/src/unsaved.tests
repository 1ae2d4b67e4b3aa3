// Entries on Terms and Lenders that can't be taken, when the field is left for another screen.
import test_tabs { BrowserTab, css, open_tab, role, wait }
import ./rules/samples { booked, plaque, project_of }
import ./visits { headline, open_project, saved_project, set, total }

with test_tabs

fn told(tab: BrowserTab) -> List<Text> { tab.texts(css(".unsaved")) }

test "a limit that can't be read is reported on the next screen, and one that can is saved" {
  tab = open_tab("/?screen=terms")
  tab.type(role(:field, "Most value in a shipment"), "$3,000,000")
  tab.click("Shipments")
  expect told(tab) == [
    "Not saved. You typed “$3,000,000” in “Most value in a shipment”. That isn't a number that fits here. The field stayed at $5,000,000.",
  ]
  expect total(tab) == "$164,902"
  tab.click("Terms")
  tab.type(role(:field, "Most value in a shipment"), "3,000,000")
  tab.click("Shipments")
  expect told(tab).is_empty() and headline(tab)[1..3] == ["10 shipments", "$145,552"]
}

test "a rate, a size or a share that can't be taken is reported, with its city or institution" {
  (screen, within, label, typed, message) = each(
    (
      "terms",
      "",
      "Premium",
      "0.5%",
      ". That isn't a number that fits here. The field stayed at 0.35%.",
    ),
    (
      "terms",
      "",
      "Tallest crate",
      "150.5",
      ". That isn't a number that fits here. The field stayed at 160 cm.",
    ),
    ("terms", "", "Tallest crate", "9999999", ". Enter 1 to 3,000 cm. The field stayed at 160 cm."),
    (
      "lenders",
      "London",
      "Freight for each kg",
      "$12",
      " for London. That isn't a number that fits here. The field stayed at $8.50.",
    ),
    (
      "lenders",
      "Thameside Museum",
      "Air freight",
      "33.3",
      " for Thameside Museum in London. That isn't a number that fits here. The field stayed at 0%.",
    ),
  )

  tab = open_tab("/?screen={screen}")
  group = if within.is_empty() { "main" } else { `[aria-label="` + within + `"]` }
  tab.type(css(group + ` [aria-label="` + label + `"]`), typed)
  tab.click("Budget")
  expect told(tab) == ["Not saved. You typed “{typed}” in “{label}”{message}"]
  expect total(tab) == "$164,902"
}

test "a premium that can be read is saved by going to another screen" {
  tab = open_tab("/?screen=terms")
  tab.type(role(:field, "Premium"), "0.5")
  tab.click("Budget")
  expect told(tab).is_empty() and total(tab) == "$204,179"
}

// The labels of the fields that can be typed in. They're read off the page, to cover any new one.
fn typed_fields(tab: BrowserTab) -> List<Text> {
  labels = tab.screen().split('<').list()[1..].map(field => Text(field.cut_text(`: "`).0))
  labels.filter(label => label != "Amounts are in")
}

test "whatever is typed in any field is either saved, or reported on the next screen" {
  set_time_limit(120s)
  (screen, count) = each(("Terms", 26), ("Lenders", 11))
  (figure, day) =
    each(("8", "2027-02-03"), ("$8", "1800-01-01"), (" ", "2300-01-01"), ("0.0001", "0027-02-03"))
  tab = open_project(booked(project_of([plaque("A")]), "Leeds 1", "2027-03-01"))
  before = saved_project(tab)
  tab.click(screen)
  labels = typed_fields(tab)
  expect labels.size == count
  for label in labels {
    field = role(:field, label)
    stood = tab.value(field)
    typed = if tab.attribute(field, "type") == "date" { day } else { figure }
    if typed.trim() == stood { continue }
    tab.type(field, typed)
    tab.click("Objects")
    if saved_project(tab) == before {
      [message] = told(tab) else panic("{label} dropped “{typed}” with {told(tab).size} messages")
      expect message.contains(label) and message.contains(typed.trim())
      expect message.cut_text("stayed").1?.contains(stood) == true
    } else {
      expect told(tab).is_empty()
      tab.click("Undo")
    }

    tab.click(screen)
  }
}

test "every entry that's still unsaved is reported, until it's dismissed or its screen is back" {
  tab = open_tab("/?screen=terms")
  for label in ["Premium", "Tallest crate", "Widest crate", "Ivory"] { set(tab, label, "x") }
  set(tab, "Widest crate", "201")
  tab.click("Terms")
  expect told(tab).is_empty()
  tab.click("Lenders")
  tab.click("Budget")
  wait(1m)
  expect told(tab).size == 3 and not told(tab).any(it => it.contains("Widest crate"))
  tab.click("Dismiss “Premium”")
  expect told(tab).size == 2 and not told(tab).any(it => it.contains("Premium"))
  tab.click("Terms")
  expect told(tab).is_empty()
}

test "two cities' entries are reported apart, and so is a name that's taken" {
  tab = open_tab("/?screen=lenders")
  for city in ["London", "Berlin"] {
    tab.type(css(`[aria-label="` + city + `"] [aria-label="Permit for each object"]`), "")
  }

  tab.type("Name of Leiden", "boston")
  tab.tap("Shipments")
  expect told(tab) == [
    "Not saved. You typed nothing in “Permit for each object” for London. That isn't a number that fits here. The field stayed at $90.",
    "Not saved. You typed nothing in “Permit for each object” for Berlin. That isn't a number that fits here. The field stayed at $140.",
    "Not saved. You typed “boston” in “Name of Leiden”. There's already one called “boston”. The field stayed at Leiden.",
  ]
}

test "a day that's out of range or half typed is reported, and one that's cleared isn't" {
  tab = open_tab("/?screen=terms")
  field = role(:field, "Nothing leaves before")
  tab.type(field, "1800-01-01")
  tab.click("Budget")
  expect told(tab) == [
    "Not saved. You typed “1800-01-01” in “Nothing leaves before”. Enter a date from 1900 to 2200. The field stayed blank.",
  ]

  tab.click("Terms")
  set(tab, "Nothing leaves before", "2027-09-30")
  tab.click("Budget")
  tab.click("Terms")
  tab.press_in(field, "backspace")
  tab.click("Budget")
  expect told(tab) == [
    "Not saved. You typed something in “Nothing leaves before”. That isn't a whole date, or there's no such day. The field stayed at 30 Sep 2027.",
  ]

  tab.click("Terms")
  tab.type(field, "")
  tab.click("Budget")
  expect told(tab).is_empty() and saved_project(tab).terms.timing.not_before is none
}

test "an entry is no longer reported once Undo has changed what its field holds" {
  (label, taken, refused) =
    each(("Tallest crate", "150", "x"), ("Nothing leaves before", "2027-09-30", "1800-01-01"))
  tab = open_tab("/?screen=terms")
  set(tab, label, taken)
  tab.type(role(:field, label), refused)
  tab.click("Undo")
  expect tab.count(css(".field-error")) == 0
  tab.click("Budget")
  expect told(tab).is_empty()
}

test "a day's report and a name's are cleared when their screen is back" {
  (screen, label, typed) =
    each(("Terms", "Nothing leaves before", "1800-01-01"), ("Lenders", "Name of Leiden", "boston"))
  tab = open_tab("/")
  tab.click(screen)
  tab.type(role(:field, label), typed)
  tab.click("Budget")
  expect told(tab).size == 1
  tab.click(screen)
  expect told(tab).is_empty()
}

test "a name's report stays when another city's institution is given that name" {
  tab = open_tab("/?screen=lenders")
  set(tab, "Name of Rijnoever Museum", " ")
  set(tab, "Name of Harcourt College", "Rijnoever Museum")
  tab.click("Budget")
  expect told(tab) is [message] and message.contains("“Name of Rijnoever Museum”")
}
