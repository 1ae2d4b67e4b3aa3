import test_tabs { css }
import ../rules/samples { plaque }
import ../visits { open_with }

with test_tabs

test "each crate, object and courier is drawn, at its own size" {
  tab = open_with([plaque("A", value: 4_500_000), plaque("B"), plaque("C", institution: "Other")])
  expect tab.count(css(".courier")) == 2
  expect tab.count(css(`[aria-label="A crate of 46 × 46 × 66 cm"] .silhouette`)) == 2

  // The plaque is 30 × 40 cm. It starts 8 cm inside the crate, and is 13 cm back from its front.
  alone = css(`[aria-label="A crate of 46 × 26 × 66 cm"] .silhouette`)
  expect tab.attribute(alone, "transform")
    == "translate({8.0 + 13.0 * slant} {8.0 - 13.0 * rise}) scale(0.3 0.4)"
}

test "a crate and its courier are drawn at one scale" {
  tab = open_with([plaque("A")])
  pixels_per_cm = tab.bounding_box(css(".courier")).height / 170.0

  // The crate is 66 cm tall, and its lid slopes up over 26 cm of depth.
  drawn = tab.bounding_box(css(".crate-picture")).height / pixels_per_cm
  expect (drawn - (66.0 + 26.0 * rise + margin)).abs() < 0.5
}
