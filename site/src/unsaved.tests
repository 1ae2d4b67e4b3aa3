// Entries on Terms and Lenders that can't be taken, when the field is left for another screen.
import test_tabs { BrowserTab, css, open_tab, role }
import ./rules/samples { booked, plaque, project_of }
import ./visits { headline, open_project, saved_project }

with test_tabs

fn told(tab: BrowserTab) -> List<Text> { tab.texts(css(".unsaved")) }

test "a limit that can't be read is reported on the next screen, and one that can is saved" {
  tab = open_tab("/?screen=terms")
  tab.type(role(:field, "Most value in a shipment"), "$3,000,000")
  tab.click("Shipments")
  expect told(tab) == [
    "Not saved. You typed “$3,000,000” in “Most value in a shipment”, so it stayed at $5,000,000. That isn't a number that fits here.",
  ]
  expect headline(tab)[2] == "$164,902"
  tab.click("Terms")
  tab.type(role(:field, "Most value in a shipment"), "3,000,000")
  tab.click("Shipments")
  expect told(tab).is_empty() and headline(tab)[1..3] == ["10 shipments", "$145,552"]
}

test "a rate, a size or a share that can't be taken is reported, with its city or institution" {
  (screen, within, label, typed, message) = each(
    (
      "terms",
      "",
      "Premium",
      "0.5%",
      ", so it stayed at 0.35%. That isn't a number that fits here.",
    ),
    (
      "terms",
      "",
      "Tallest crate",
      "150.5",
      ", so it stayed at 160 cm. That isn't a number that fits here.",
    ),
    ("terms", "", "Tallest crate", "9999999", ", so it stayed at 160 cm. Enter 1 to 3,000 cm."),
    (
      "lenders",
      "London",
      "Freight for each kg",
      "$12",
      " for London, so it stayed at $8.50. That isn't a number that fits here.",
    ),
    (
      "lenders",
      "Thameside Museum",
      "Air freight",
      "33.3",
      " for Thameside Museum in London, so it stayed at 0%. That isn't a number that fits here.",
    ),
  )

  tab = open_tab("/?screen={screen}")
  group = if within.is_empty() { "main" } else { `[aria-label="` + within + `"]` }
  tab.type(css(group + ` [aria-label="` + label + `"]`), typed)
  tab.click("Budget")
  expect told(tab) == ["Not saved. You typed “{typed}” in “{label}”{message}"]
  expect headline(tab)[2] == "$164,902"
}

test "a premium that can be read is saved by going to another screen" {
  tab = open_tab("/?screen=terms")
  tab.type(role(:field, "Premium"), "0.5")
  tab.click("Budget")
  expect told(tab).is_empty() and headline(tab)[2] == "$204,179"
}

// The labels of the fields that can be typed in. They're read off the page, to cover any new one.
fn typed_fields(tab: BrowserTab) -> List<Text> {
  labels = tab.screen().split('<').list()[1..].map(field => Text(field.cut_text(`: "`).0))
  labels.filter(label => label != "Amounts are in")
}

test "whatever is typed in any field is either saved, or reported on the next screen" {
  set_time_limit(120s)
  (screen, count) = each(("Terms", 26), ("Lenders", 11))
  (figure, day) =
    each(("8", "2027-02-03"), ("$8", "1800-01-01"), (" ", "2300-01-01"), ("0.0001", "0027-02-03"))
  tab = open_project(booked(project_of([plaque("A")]), "Leeds 1", "2027-03-01"))
  before = saved_project(tab)
  tab.click(screen)
  labels = typed_fields(tab)
  expect labels.size == count
  for label in labels {
    field = role(:field, label)
    stood = tab.value(field)
    typed = if tab.attribute(field, "type") == "date" { day } else { figure }
    if typed.trim() == stood { continue }
    tab.type(field, typed)
    tab.click("Objects")
    if saved_project(tab) == before {
      [message] = told(tab) else panic("{label} dropped “{typed}” with {told(tab).size} messages")
      expect message.contains(label) and message.contains(typed.trim())
      expect message.cut_text("stayed").1?.contains(stood) == true
    } else {
      expect told(tab).is_empty()
      tab.click("Undo")
    }

    tab.click(screen)
  }
}
