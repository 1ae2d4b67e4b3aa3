import test_tabs { BrowserTab, css, open_tab }
import ../rules/samples { plaque, project_of }
import ../visits {
  book, headline, on_card, open_project, open_with, saved_project, set, styles, total,
}

with test_tabs

fn share(tab: BrowserTab, institution: Str, cost: Str, percent: Str) {
  tab.type(css(`[aria-label="` + institution + `"] [aria-label="` + cost + `"]`), percent)
  tab.press("enter")
}

test "an agreement moves a cost from Benin City to that institution alone" {
  tab = open_with([plaque("A"), plaque("B", value: 300_000, institution: "Other")])
  tab.click("Lenders")
  share(tab, "Other", "Couriers", "50")
  share(tab, "Other", "Crates", "101")
  expect tab.texts(css(".borne")) == [
    "$0 of $417", "$0 of $198", "$0 of $845", "$0 of $350", "$0 of $120", "$0 of $760",
    "$0 of $417", "$0 of $198", "$1,267 of $2,535", "$0 of $1,050", "$0 of $120", "$0 of $1,960",
  ]

  expect styles(tab, `[aria-label="Other"] .shares > :nth-child(#) .share-bar div`, 3)
    == ["width: 0%;", "width: 0%;", "width: 50%;"]
  expect headline(tab)[2..] == ["$8,970", "$7,703"]
  tab.click(css(`[aria-label="Mill Museum"] button`, text: "Bears all"))
  expect headline(tab)[3] == "$5,013"
  tab.click("Undo")
  expect headline(tab)[3] == "$7,703"
}

test "a city's rates feed its freight, its couriers and its permits" {
  tab = open_with([plaque("A")])
  tab.click("Lenders")
  set(tab, "Freight for each kg", "10.01")
  set(tab, "Courier's return fare", "1,000")
  set(tab, "Permit for each object", "5")
  tab.click("These rates have been quoted")
  expect saved_project(tab).cities[0].is_quoted
  tab.click("Shipments")
  expect tab.texts(css(".costs dd")) == ["$417", "$221", "$1,880", "$350", "$5", "$2,560"]
}

test "a city is renamed in place, but not to a blank or to another's name" {
  tab = open_with([plaque("A"), plaque("B", city: "Ghent")])
  tab.click("Lenders")
  set(tab, "Name of Leeds", " ")
  set(tab, "Name of Leeds", "ghent")
  expect tab.value("Name of Leeds") == "Leeds"
    and tab.is_visible("There's already one called “ghent”.")
  set(tab, "Name of Leeds", "York ")
  tab.click("Shipments")
  expect tab.texts(css(".shipment h3")) == ["York 1", "Ghent 1"]
}

test "only an institution with no objects can be removed, and its city goes with it" {
  var entered = project_of([plaque("A"), plaque("B", city: "Ghent")])
  entered.remove([2])
  tab = open_project(entered)
  tab.click("Lenders")
  tab.click("Remove")
  expect saved_project(tab) == project_of([plaque("A")]) and not tab.is_visible("Remove")
}

test "a city's bookings are renamed with it, and a name is only taken within its own city" {
  tab = open_tab("/")
  book(tab, "London 1", "2027-04-28")
  tab.click("Lenders")
  set(tab, "Name of London", "Southwark")
  tab.click("Shipments")
  expect [1, 2, 3].map(number => on_card(tab, "Southwark {number}", "header :is(.badge, .leaves)"))
    == [["Booked", "Leaves 28 Apr 2027"], ["Leaves 20 Sep 2027"], ["Leaves 20 Sep 2027"]]
  expect total(tab) == "$164,902"

  tab.click("Lenders")
  before = saved_project(tab)
  set(tab, "Name of Harcourt College", "thameside museum")
  expect tab.is_visible("There's already one called “thameside museum”.")
  expect saved_project(tab) == before
  set(tab, "Name of Harcourt College", "Rijnoever Museum")
  expect saved_project(tab).lenders[1].name == "Rijnoever Museum"
}
