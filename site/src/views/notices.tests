import test_tabs { css }
import ../rules/samples { plaque }
import ../visits { open_with }

with test_tabs

test "shipments that would have left already can be planned from today" {
  // A test's clock starts on 1 March 2027.
  tab = open_with([plaque("A", release: "2022-07-01"), plaque("B", release: "2025-01-01")])
  expect tab.is_visible("The plan has 2 shipments leaving before today.")
  tab.click("Plan from today")
  expect tab.texts(css(".leaves")) == ["Leaves 1 Mar 2027"]
    and not tab.is_visible("Plan from today")
}
