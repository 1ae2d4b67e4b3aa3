// Entries on Terms and Lenders that can't be taken, when the field is left for another screen.
import test_tabs { BrowserTab, css, open_tab, role }
import ./visits { headline }

with test_tabs

fn told(tab: BrowserTab) -> List<Text> { tab.texts(css(".unsaved")) }

test "a limit that can't be read is reported on the next screen, and one that can is saved" {
  tab = open_tab("/?screen=terms")
  tab.type(role(:field, "Most value in a shipment"), "$3,000,000")
  tab.click("Shipments")
  expect told(tab) == [
    "Not saved. You typed “$3,000,000” in “Most value in a shipment”, so it stayed at $5,000,000. That isn't a number that fits here.",
  ]
  expect headline(tab)[2] == "$164,902"
  tab.click("Terms")
  tab.type(role(:field, "Most value in a shipment"), "3,000,000")
  tab.click("Shipments")
  expect told(tab).is_empty() and headline(tab)[1..3] == ["10 shipments", "$145,552"]
}

test "a rate, a size or a share that can't be taken is reported, with its city or institution" {
  (screen, within, label, typed, message) = each(
    (
      "terms",
      "",
      "Premium",
      "0.5%",
      ", so it stayed at 0.35%. That isn't a number that fits here.",
    ),
    (
      "terms",
      "",
      "Tallest crate",
      "150.5",
      ", so it stayed at 160 cm. That isn't a number that fits here.",
    ),
    ("terms", "", "Tallest crate", "9999999", ", so it stayed at 160 cm. Enter 1 to 3,000 cm."),
    (
      "lenders",
      "London",
      "Freight for each kg",
      "$12",
      " for London, so it stayed at $8.50. That isn't a number that fits here.",
    ),
    (
      "lenders",
      "Thameside Museum",
      "Air freight",
      "33.3",
      " for Thameside Museum in London, so it stayed at 0%. That isn't a number that fits here.",
    ),
  )

  tab = open_tab("/?screen={screen}")
  group = if within.is_empty() { "main" } else { `[aria-label="` + within + `"]` }
  tab.type(css(group + ` [aria-label="` + label + `"]`), typed)
  tab.click("Budget")
  expect told(tab) == ["Not saved. You typed “{typed}” in “{label}”{message}"]
  expect headline(tab)[2] == "$164,902"
}

test "a premium that can be read is saved by going to another screen" {
  tab = open_tab("/?screen=terms")
  tab.type(role(:field, "Premium"), "0.5")
  tab.click("Budget")
  expect told(tab).is_empty() and headline(tab)[2] == "$204,179"
}
