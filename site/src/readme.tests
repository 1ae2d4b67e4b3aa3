// The example in README.md, followed step by step.
import test_tabs { css, open_tab }
import ./visits { budget_rows, import_csv, on_card, total }

with test_tabs

const readme: Str = embed "../../README.md"

test "README.md's list of objects gives the budget that it shows" {
  from_the_list = readme.cut_text("```csv\n").1 else panic("README.md has a list of objects")
  tab = open_tab("/")
  tab.click("Start your own budget")
  tab.click("Objects")
  expect import_csv(tab, from_the_list.cut_text("```").0) == []
  tab.click("Lenders")
  tab.click(css(`[aria-label="Abbey Museum"] button`, text: "Bears all"))
  tab.click("Shipments")
  expect on_card(tab, "Leeds 1", ":is(.leaves, .summary)")
    == ["Leaves 26 Apr 2027", "2 objects in 1 crate, with 1 courier"]

  expect total(tab) == "$27,816" and readme.contains("The total is **$27,816**")
  tab.click("Budget")
  tab.set_printing(true)
  rows = budget_rows(tab, "By lending city").map(row => "| {row} |\n")
  expect rows.size == 3 and readme.contains(rows.join(""))
}
