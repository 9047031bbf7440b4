import math { tau }
import test_tabs { BrowserTab, css }
import ../page_helpers { open_with }
import ../rules/helpers { on_circle, stroke_of, traced }

with test_tabs

// What the cards say of the hand and of the pen.
fn badges(tab: BrowserTab) -> List<Text> { tab.texts(css(".hand .badge, .pen .badge")) }

test "a quick, small circle is steady" {
  (radius, ms) = (each(40.0, 30.0, 25.0), each(500, 300, 400, 600))
  tab = open_with([stroke_of(traced(ms, t => on_circle(radius, t * 1000.0 / F64(ms))))])
  expect badges(tab) == ["Nothing found", "Nothing found"]
  expect tab.texts(css(".advice strong")) == ["No smoothing is needed."]
}

test "a shake on a circle is tremor" {
  tab = open_with([stroke_of(traced(2000, t => on_circle(40.0 + (8.0 * tau * t).sin(), t / 2.0)))])
  expect badges(tab) == ["Likely cause", "Nothing found"]
  expect tab.texts(css(".hand strong")) == ["Tremor of 0.81 px."]
}
