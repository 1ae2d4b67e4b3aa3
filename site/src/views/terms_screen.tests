import test_tabs { css, open_tab, role }
import ../rules/samples { day, plaque }
import ../rules/terms { Padding, Terms }
import ../visits { crate_with, headline, import_csv, open_with, saved_project, set, total }

with test_tabs

test "every field changes its own term" {
  tab = open_with([])
  tab.click("Terms")
  labels = [
    "Most value in a shipment",
    "Premium",
    "Longest crate",
    "Widest crate",
    "Tallest crate",
    "Heaviest crate",
    "Heaviest shipment",
    "Largest shipment",
    "From release to leaving",
    "Longest wait for others",
    "Brass or iron",
    "Ivory",
    "Wood",
    "Terracotta",
    "Beads or textile",
    "Most objects in a crate",
    "Making a crate",
    "Materials, for each m²",
    "Length of a trip",
    "Allowance for each day",
    "Second courier above",
    "CITES certificate",
    "Handling a crate",
    "Arrival of a shipment",
    "Naira for $1",
  ]

  for at, label in labels { set(tab, label, "{at + 1}") }
  set(tab, "Nothing leaves before", "2028-02-03")
  tab.type("Amounts are in", "Euros")
  expect saved_project(tab).terms == Terms {
    limits: Limits {
      value: 1,
      crate_length: 3,
      crate_width: 4,
      crate_height: 5,
      crate_weight: 6,
      shipment_weight: 7,
      shipment_volume: 8,
    },
    packing: Packing {
      padding: Padding { metal: 11, ivory: 12, wood: 13, terracotta: 14, beadwork: 15 },
      most_in_a_crate: 16,
    },
    timing: Timing { days_to_pack: 9, longest_wait: 10, not_before: day("2028-02-03") },
    rates: Rates {
      crate_each: 17,
      crate_per_square_metre: 18,
      insurance_percent: 2,
      courier_days: 19,
      courier_per_day: 20,
      second_courier_above: 21,
      cites_each: 22,
      handling_per_crate: 23,
      arrival_per_shipment: 24,
    },
    currency: :eur,
    naira_per_unit: 25,
  }

  for at, label in labels[..24] {
    expect tab.value(role(:field, label)).to_float() == F64(at + 1)
  }
}

test "a lower limit divides the shipment, and Undo puts the field back" {
  tab = open_with([plaque("A"), plaque("B")])
  tab.click("Terms")
  set(tab, "Most value in a shipment", "199,999")
  expect headline(tab) == ["2 objects", "2 shipments", "$14,050", "$14,050"]
  tab.click("Undo")
  expect headline(tab)[1] == "1 shipment"
    and tab.value(role(:field, "Most value in a shipment")) == "5,000,000"
}

test "a limit that makes no sense is turned down, with the reason" {
  tab = open_with([plaque("A")])
  tab.click("Terms")
  set(tab, "Tallest crate", "0")
  set(tab, "Most value in a shipment", "")
  set(tab, "Premium", "0,350")
  expect tab.texts(css(".field-error")) == [
    "Not saved. That isn't a number that fits here.",
    "Not saved. That isn't a number that fits here.",
    "Not saved. Enter 1 to 3,000 cm.",
  ]

  expect tab.is_disabled("Undo")
  set(tab, "Tallest crate", "160")
  expect tab.count(css(".field-error")) == 2
}

test "an entry isn't lost by going straight to another screen" {
  tab = open_with([plaque("A")])
  tab.click("Terms")
  tab.type(role(:field, "Tallest crate"), "65")
  tab.click("Shipments")
  expect tab.texts(css(".unresolved h3")) == ["A"]
}

test "another currency converts nothing, and is the only one that a file may use" {
  tab = open_tab("/?screen=terms")
  tab.type("Amounts are in", "Pounds sterling")
  expect total(tab) == "£164,902" and tab.is_visible(role(:field, "Naira for £1"))
  tab.click("Objects")
  door =
    "Title,Number,Institution,City,Value\nCarved palace door,III 9020,Museum am Spreeufer,Berlin"
  expect import_csv(tab, "{door},\"$500,000\"\n")
    == ["Row 2: Value is “$500,000”, but should be a whole amount in the budget's currency."]
  expect import_csv(tab, "{door},\"£500,000\"\n") == []
  expect tab.is_visible("Added 0 objects, and updated 1.")
  expect saved_project(tab).artworks[18].details.value == 500_000

  tab.click("Terms")
  tab.type("Amounts are in", "Naira")
  expect total(tab) == "₦164,902" and not tab.has_text(css("main"), "Naira for")
  expect tab.texts(css(".figures .home > *")) == ["Benin City bears", "₦76,128"]
}

test "a crate that's too long is still shipped if it's within the widest, as it can be turned" {
  tab = open_tab("/?screen=terms")
  set(tab, "Longest crate", "100")
  tab.click("Shipments")
  expect crate_with(tab, "London 2", "Male leopard")[0].starts_with("108 × 42 × 83 cm")
  expect crate_with(tab, "London 3", "Female leopard")[0].starts_with("106 × 42 × 82 cm")
  expect total(tab) == "$158,029"

  tab.click("Terms")
  set(tab, "Widest crate", "100")
  tab.click("Shipments")
  for title in ["Male leopard", "Female leopard"] {
    expect tab.has_text(
      css(".unresolved li", showing: title),
      "the carrier takes up to 100 × 100 × 160 cm",
    )
  }

  expect total(tab) == "$127,493"
}
