import test_tabs { css }
import ../page_helpers { drag_on_timeline, number_in, open_with, point_on_paper }
import ../rules/cases { cross, shaky }
import ../rules/helpers { line, stroke_of }

with test_tabs

// It takes 21 samples of the first stroke and 11 of the second.
test "the figures are those of the selected samples" {
  tab = open_with(cross())
  drag_on_timeline(tab, 397.5, 1052.5)
  expect tab.texts(css(".closeup dd")) == ["32", "150 ms", "70%", "800 px/s", "0.00 px"]
  expect tab.attribute(css(".closeup svg"), "viewBox") == "28400 8400 23200 13200"
  drag_on_timeline(tab, 97.5, 112.5)
  expect tab.texts(css(".closeup dd")) == ["3", "10 ms", "31%", "800 px/s", "0.00 px"]
  expect tab.attribute(css(".samples"), "d") == "M18000 20000h0M18400 20000h0M18800 20000h0"
}

test "a mouse has no figure for pressure" {
  tab = open_with([stroke_of(line(0, (100, 100), (2, 0), 101), device: :mouse)])
  drag_on_timeline(tab, 97.5, 202.5)
  expect tab.texts(css(".closeup dd")) == ["21", "100 ms", "–", "400 px/s", "0.00 px"]
}

test "with nothing selected, it magnifies what's pointed at" {
  tab = open_with(cross())
  point_on_paper(tab, 200, 203)
  expect tab.attribute(css(".closeup svg"), "viewBox") == "18400 18400 3200 3200"
}

test "the wobble is the median of the selected samples'" {
  tab = open_with(shaky())
  drag_on_timeline(tab, 250.0, 750.0)
  expect number_in(tab, css(".closeup dl > :last-child dd")).is_near(0.68, 0.05)
}
