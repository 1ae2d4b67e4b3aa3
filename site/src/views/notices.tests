import test_tabs { css }
import ../rules/samples { booked, plaque, project_of }
import ../visits { open_project, open_with }

with test_tabs

test "shipments that would have left already can be planned from today" {
  // A test's clock starts on 1 March 2027.
  tab = open_with([plaque("A", release: "2022-07-01"), plaque("B", release: "2025-01-01")])
  expect tab.is_visible("The plan has 2 shipments leaving before today.")
  tab.click("Plan from today")
  expect tab.texts(css(".leaves")) == ["Leaves 1 Mar 2027"]
    and not tab.is_visible("Plan from today")
}

test "a booked shipment that has left isn't one to plan from today" {
  entered = project_of([plaque("A", release: "2022-07-01"), plaque("B", release: "2025-01-01")])
  tab = open_project(booked(entered, "Leeds 1", "2022-08-01"))
  expect tab.is_visible("The plan has 1 shipment leaving before today.")
  tab.click("Plan from today")
  expect tab.texts(css(".leaves")) == ["Leaves 1 Aug 2022", "Leaves 1 Mar 2027"]
    and not tab.is_visible("Plan from today")
}
