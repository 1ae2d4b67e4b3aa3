import test_tabs { css }
import ../rules/samples { plaque, project_of, sized }
import ../rules/terms { Limits }
import ../visits { open_project, open_with, styles }

with test_tabs

test "a card gives a shipment's date, crates, limits and costs" {
  tab = open_with([
    plaque("A", value: 3_000_000, set: "Pair"),
    plaque("B", value: 1_500_000, release: "2027-04-01", set: "Pair"),
  ])

  expect tab.texts(css(".shipment header > *"))
    == ["Leeds 1", "Leaves 15 Apr 2027", "2 objects in 1 crate, with 2 couriers", "$26,132"]

  // The crate has 1.6376 m² of timber, so it weighs 14.74 + 2.4 + 20 kg and costs 250 + 230.
  expect tab.texts(css(".crate > *")) == ["Crate 1", "46 × 46 × 66 cm, 38 kg", "Mill Museum"]
  expect tab.texts(css(".piece span")) == ["A", "Pair", "$3,000,000", "B", "Pair", "$1,500,000"]
  expect tab.texts(css(".gauge span"))
    == ["$4,500,000 of $5,000,000", "38 of 1,500 kg", "0.14 of 10 m³"]
  expect tab.texts(css(".costs dd")) == ["$480", "$342", "$6,760", "$15,750", "$240", "$2,560"]
}

test "cards are in order of leaving, and are numbered within each city" {
  tab = open_with([
    plaque("A", release: "2028-01-01"),
    plaque("B", release: "2027-06-01", city: "Ghent"),
    plaque("C", release: "2027-01-01"),
  ])

  expect tab.texts(css(".shipment h3")) == ["Leeds 1", "Ghent 1", "Leeds 2"]
  expect tab.texts(css(".piece .title")) == ["C", "B", "A"]
}

test "each gauge is filled against its own limit, in the budget's currency" {
  // The crate is a cube of one metre, which weighs 87 kg.
  var entered = project_of([sized(plaque("A"), 74, 84, 84)])
  entered.terms.limits = Limits { value: 125_000, shipment_weight: 174, shipment_volume: 4 }
  entered.terms.currency = :gbp
  tab = open_project(entered)
  expect styles(tab, ".gauge:nth-child(#) .track div", 3)
    == ["width: 80%;", "width: 50%;", "width: 25%;"]
  expect tab.texts(css(".piece .value")) == ["£100,000"]
}

test "each crate names the institution that packs it" {
  tab = open_with([plaque("A"), plaque("B", value: 200_000, institution: "Other")])
  expect tab.texts(css(".packing :is(.lender, .title)")) == ["Other", "B", "Mill Museum", "A"]
}
