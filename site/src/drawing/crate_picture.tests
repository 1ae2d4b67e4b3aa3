import test_tabs { css }
import ../rules/samples { lying_flat, plaque, sized }
import ../visits { open_with }

with test_tabs

test "each crate, object and courier is drawn, at its own size" {
  tab = open_with([plaque("A", value: 4_500_000), plaque("B"), plaque("C", institution: "Other")])
  expect tab.count(css(".courier")) == 2
  expect tab.count(css(`[aria-label="A crate of 46 × 46 × 66 cm"] .silhouette`)) == 2

  // The plaque is 30 × 40 cm. It starts 8 cm inside the crate, and is 13 cm back from its front.
  alone = css(`[aria-label="A crate of 46 × 26 × 66 cm"] .silhouette`)
  expect tab.attribute(alone, "transform")
    == "translate({8.0 + 13.0 * slant} {8.0 - 13.0 * rise}) scale(0.3 0.4)"
}

test "a crate and its courier are drawn at one scale" {
  tab = open_with([plaque("A")])
  pixels_per_cm = tab.bounding_box(css(".courier")).height / 170.0

  // The crate is 66 cm tall, and its lid slopes up over 26 cm of depth.
  drawn = tab.bounding_box(css(".crate-picture")).height / pixels_per_cm
  expect (drawn - (66.0 + 26.0 * rise + margin)).abs() < 0.5
}

test "a flat object is drawn lying in the middle of its slot, along its crate" {
  (entry, turn, face) = each(
    (plaque("A"), -90, "translate({-15.0} {-20.0}) scale(0.3 0.4)"),
    (sized(plaque("A"), 30, 10, 40), 0, "translate({-20.0} {-15.0}) scale(0.4 0.3)"),
  )

  // The middle is 28 cm from the left, 13 cm below the lid and 23 cm back from the front.
  tab = open_with([lying_flat(entry)])
  expect tab.attribute(css(`[aria-label="A crate of 56 × 46 × 36 cm"] .lying`), "transform")
    == "matrix(1 0 {-slant} {rise} {28.0 + 23.0 * slant} {13.0 - 23.0 * rise}) rotate({turn})"
  expect tab.attribute(css(".lying .silhouette"), "transform") == face
}

test "a flat object that's lowest as it stands isn't drawn tipped over" {
  tab = open_with([lying_flat(sized(plaque("A"), 10, 40, 10))])
  expect tab.count(css(".crate-picture .silhouette")) == 1 and tab.count(css(".lying")) == 0
}
