import math { tau }
import test_tabs { BrowserTab, css, open_tab }
import ../page_helpers { open_file, open_with }
import ../rules/helpers { on_circle, recording_of, stroke_of, traced }
import ../rules/session_file { write_recording }

with test_tabs

// What the cards say of the hand and of the pen.
fn badges(tab: BrowserTab) -> List<Text> { tab.texts(css(".hand .badge, .pen .badge")) }

test "a quick, small circle is steady" {
  tab = open_tab("/")
  for radius in [40.0, 30.0, 25.0] {
    for ms in [500, 300, 400, 600] {
      circle = stroke_of(traced(ms, t => on_circle(radius, t * 1000.0 / F64(ms))))
      open_file(tab, "{radius} in {ms}.json", write_recording(recording_of([circle])))
      expect tab.is_visible("{radius} in {ms}.json")
      expect badges(tab) == ["Nothing found", "Nothing found"]
      expect tab.texts(css(".advice strong")) == ["No smoothing is needed."]
    }
  }
}

test "a shake on a circle is tremor" {
  tab = open_with([stroke_of(traced(2000, t => on_circle(40.0 + (8.0 * tau * t).sin(), t / 2.0)))])
  expect badges(tab) == ["Likely cause", "Nothing found"]
  expect tab.texts(css(".hand strong")) == ["Tremor of 0.81 px."]
}
