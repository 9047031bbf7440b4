import test_tabs { BrowserTab, css }
import ../page_helpers { cross, open_with }
import ../rules/helpers { line, sample, stroke_of }

with test_tabs

fn scale(tab: BrowserTab) -> Text { tab.texts(css(".scale span")).join(", ") }

// The timeline is 2 s long, so each 100 ms is 50 columns. A lane is 100 high, and 0 is its top.
test "each lane draws its own trace, at its own scale" {
  samples = [
    sample(0, 0, 0, percent: 20),
    sample(100, 10, 0, percent: 90),
    sample(200, 40, 0, percent: 40),
  ]
  tab = open_with([stroke_of(samples)])
  expect tab.attribute(css(".lane.pressure .line"), "d") == "M0 80L50 10L100 60h0"
  expect tab.attribute(css(".lane.speed .line"), "d") == "M0 80L50 60L100 40h0"
  expect tab.texts(css(".lane .top")) == ["100%", "500 px/s", "±1 px"]
}

test "a device without pressure has no trace of it" {
  tab = open_with([stroke_of(line(0, (0, 0), (2, 0), 50), device: :mouse)])
  expect tab.is_visible("This device doesn't report pressure.")
  expect tab.attribute(css(".lane.pressure .line"), "d") == ""
}

test "the buttons zoom about the middle, and the overview moves the view" {
  tab = open_with(cross())
  expect scale(tab) == "0.0 s, 0.5 s, 1.0 s, 1.5 s, 2.0 s" and tab.is_disabled("Zoom out")
  tab.click("Zoom in")
  expect scale(tab) == "0.6 s, 0.8 s, 1.0 s, 1.2 s, 1.4 s"
  tab.point_at(css(".overview"), 5.0, 8.0)
  tab.pointer_down()
  tab.pointer_up()
  expect scale(tab) == "0.0 s, 0.2 s, 0.4 s, 0.6 s, 0.8 s, 1.0 s"
  tab.click("Show all")
  expect scale(tab) == "0.0 s, 0.5 s, 1.0 s, 1.5 s, 2.0 s"
}

test "the wheel zooms in until each sample shows" {
  tab = open_with(cross())
  expect tab.count(css(".dots")) == 0
  for _ in 0..30 { tab.scroll_by(css(".plot"), 0.0, -120.0) }
  expect tab.is_disabled("Zoom in") and tab.count(css(".dots")) == 3
}
