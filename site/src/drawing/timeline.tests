import test_tabs { css }
import ../rules/samples { plaque }
import ../visits { open_with }

with test_tabs

test "releases and departures are drawn on their days, in their city's lane" {
  // January to April 2027 is 120 days, so the 31st of January is a quarter of the way along.
  tab = open_with([
    plaque("A", release: "2027-01-31"),
    plaque("B", release: "2027-02-16"),
    plaque("C", value: 5_000_000, release: "2027-03-18", city: "Ghent"),
    plaque("D", value: 5_000_000, release: "2027-03-18", city: "Ghent"),
  ])

  expect tab.texts(css(".tick")) == ["Jan 2027", "Feb", "Mar", "Apr"]
  expect tab.texts(css(".lane p > *")) == ["Leeds", "2 objects", "Ghent", "2 objects"]
  expect tab.attribute(css(`[data-tip="Released 31 Jan 2027"]`), "style") == "left: 25%;"
  expect tab.attribute("Leeds 1, leaving 2 Mar 2027", "style") == "left: 50%;"
  expect tab.attribute("Ghent 1 and Ghent 2, leaving 1 Apr 2027", "style") == "left: 75%;"
  expect tab.attribute(css(".months + .lane .wait"), "style") == "left: 25%; width: 25%;"
  tab.click("Leeds 1, leaving 2 Mar 2027")
  expect tab.texts(css(".shipment:target h3")) == ["Leeds 1"]
}

test "departures that would overlap get rows of their own" {
  tab = open_with([
    plaque("A", value: 5_000_000, release: "2027-01-01"),
    plaque("B", value: 5_000_000, release: "2027-01-02"),
    plaque("C", release: "2027-09-01"),
  ])

  expect tab.count(css(".lane .track")) == 2
}

test "three centuries still have only a few labels" {
  tab = open_with([plaque("A", release: "1900-01-01"), plaque("B", release: "2200-12-31")])
  expect tab.count(css(".tick")) == 12
}
