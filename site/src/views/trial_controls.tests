import test_tabs { BrowserTab, css }
import ../rules/samples { plaque }
import ../visits { headline, open_with, total }

with test_tabs

fn outcome(tab: BrowserTab) -> List<Text> { tab.texts(css(".outcome p")) }

test "a longer wait is tried without being saved, and then kept" {
  tab = open_with([plaque("A"), plaque("B", release: "2027-05-20")])
  tab.press_in("Longest wait", "right")

  // Together they cost 480 + 342 + 3,380 + 700 + 240 + 2,560, and apart 7,025 each.
  expect outcome(tab)
    == ["On these terms, 2 objects would go in 1 shipment for $7,702, which is $6,348 less."]
  expect tab.texts(css(".leaves")) == ["Leaves 3 Jun 2027"]
  expect total(tab) == "$14,050" and tab.is_disabled("Undo")
  tab.click("Keep these terms")
  expect total(tab) == "$7,702" and outcome(tab) == []
  tab.click("Undo")
  expect tab.count(css(".shipment")) == 2 and outcome(tab) == []
}

test "a lower limit says that it's cheaper by leaving an object out" {
  tab = open_with([plaque("A"), plaque("B", value: 4_500_000, city: "Ghent")])
  tab.press_in("Insurer's limit", "left")
  expect outcome(tab) == [
    "On these terms, 1 object (1 fewer) would go in 1 shipment for $7,025, which is $25,805 less.",
  ]
  expect tab.has_text(css(".unresolved"), "the insurer's limit for a shipment is $4,000,000.")
  tab.click("Put back")
  expect tab.count(css(".shipment")) == 2
}

test "terms that were only tried never reach the budget" {
  tab = open_with([plaque("A"), plaque("B", release: "2027-05-20")])
  tab.press_in("Longest wait", "end")
  tab.click("Budget")
  expect tab.has_text(css(".lead"), "costs $14,050.")
  tab.click("Shipments")
  expect tab.count(css(".shipment")) == 2
}

test "a set that a lower limit would part says so, with that limit" {
  tab = open_with([
    plaque("A", value: 3_000_000, set: "Pair"),
    plaque("B", value: 1_500_000, set: "Pair"),
  ])
  tab.press_in("Insurer's limit", "left")
  expect tab.texts(css(".sets .badge, .sets .reason")) == [
    "Parted",
    "Together the set is worth $4,500,000, and the insurer's limit for a shipment is $4,000,000.",
  ]
}
