import test_tabs { css, open_tab }
import ./rules/lenders { Agreement }
import ./rules/samples { plaque, project_of }
import ./visits { headline, open_project, saved_project, set }

with test_tabs

test "a first visit shows the example" { expect headline(open_tab("/"))[0] == "23 objects" }

test "the figures at the top leave out what's unresolved, and say who bears what" {
  var entered = project_of([plaque("A"), plaque("B", value: none)])
  entered.change_lender(1, it => it.agreement = Agreement { couriers: 100 })
  entered.terms.naira_per_unit = 1000
  expect open_project(entered).texts(css(".figures dd")) == [
    "1 object",
    "1 more unresolved",
    "1 shipment",
    "1 crate",
    "$7,025",
    "lenders bear $3,380",
    "$3,645",
    "₦3,645,000",
  ]
}

test "every screen fits a phone, and opens at its top" {
  tab = open_tab("/")
  tab.resize(360, 740)
  tab.click("Berlin 2, leaving 6 Dec 2027")
  for screen in ["Objects", "Lenders", "Terms", "Budget", "Shipments"] {
    tab.click(screen)
    expect not tab.overflows_horizontally(css("html"))
    expect tab.bounding_box(css(".masthead")).y == 0.0
  }
}

test "nothing that a person might do at random breaks the page" {
  set_time_limit(120s)
  for screen in Screen.all {
    open_tab("/?screen={screen.name}", browser: screen.name).run_random_steps(20)
  }
}

test "undo takes back a hundred changes" {
  set_time_limit(120s)
  tab = open_project(project_of([]))
  tab.click("Terms")
  for days in 101..=201 { set(tab, "Longest wait for others", "{days}") }
  tab.click("Shipments")
  for _ in 0..100 { tab.press("ctrl+z") }
  expect saved_project(tab).terms.timing.longest_wait == 101 and tab.is_disabled("Undo")
}
