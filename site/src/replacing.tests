import test_tabs { css, open_blank_tab, open_tab, role }
import ./rules/samples { plaque }
import ./visits { choose_file, headline, open_with, set, set_saved_text }

with test_tabs

test "the untouched example gives way to an empty budget, and back, without a question" {
  tab = open_tab("/")
  tab.click("Start your own budget")
  expect headline(tab) == ["0 objects", "0 shipments", "$0", "$0"]
  expect not tab.is_visible("Start your own budget")
  tab.click("See an example")
  expect headline(tab)[0] == "23 objects"
  tab.click("New")
  expect headline(tab)[0] == "0 objects"
}

test "the team's own work is only replaced if they say so, and Undo brings it back" {
  tab = open_with([plaque("A")])
  tab.click("New")
  tab.click("Cancel")
  expect headline(tab)[0] == "1 object"
  tab.click("New")
  tab.click("Replace")
  expect headline(tab)[0] == "0 objects"
  tab.click("Undo")
  expect headline(tab)[0] == "1 object"
}

test "a budget that's saved to a file opens in another browser" {
  tab = open_with([plaque("A")])
  tab.click("Budget")
  set(tab, "Subtitle", "For the trustees")
  tab.click("Save to file")
  other = open_tab("/?screen=budget", browser: "colleague")
  choose_file(other, ".json", `{"artworks": 7}`)
  expect other.is_visible("“chosen.json” isn't a budget that this page saved.")
  choose_file(other, ".json", tab.downloads()[0].text())
  expect headline(other) == ["1 object", "1 shipment", "$7,025", "$7,025"]
  expect other.texts(css(".sheet .title p")) == ["For the trustees"]
}

test "the page says when the browser's copy can't be read or written" {
  tab = open_blank_tab()
  set_saved_text(tab, "damaged")
  tab.visit("/")
  expect tab.has_text(role(:alert), "can't be read")
  tab.set_storage_full(true)
  tab.click("New")
  expect tab.has_text(role(:alert), "Save them to a file.")
}
