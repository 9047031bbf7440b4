import test_tabs { BrowserTab, css }
import ../page_helpers {
  choose_take, chosen_take, drag_on_timeline, highlight, open_takes, open_with,
}
import ../rules/cases { always_full, blobbed, cross, hooked, long_line, plain }
import ../rules/helpers { line, repeated, sample, stroke_of, takes_of }

with test_tabs

fn scale(tab: BrowserTab) -> Text { tab.texts(css(".scale span")).join(", ") }

// The timeline is 2 s long, so each 100 ms is 50 columns. A lane is 100 high, and 0 is its top.
test "each lane draws its own trace, at its own scale" {
  samples = [
    sample(0, 0, 0, percent: 20),
    sample(100, 10, 0, percent: 90),
    sample(200, 40, 0, percent: 40),
  ]
  tab = open_with([stroke_of(samples)])
  expect tab.attribute(css(".lane.pressure .line"), "d") == "M0 80L50 10L100 60h0"
  expect tab.attribute(css(".lane.speed .line"), "d") == "M0 80L50 60L100 40h0"
  expect tab.texts(css(".lane .top")) == ["100%", "500 px/s", "±1 px"]
}

test "a device without pressure has no trace of it" {
  tab = open_with([stroke_of(line(0, (0, 0), (2, 0), 50), device: :mouse)])
  expect tab.is_visible("This device doesn't report pressure.")
  expect tab.attribute(css(".lane.pressure .line"), "d") == ""
}

test "the buttons zoom about the middle, and the overview moves the view" {
  tab = open_with(cross())
  expect scale(tab) == "0.0 s, 0.5 s, 1.0 s, 1.5 s, 2.0 s" and tab.is_disabled("Zoom out")
  tab.click("Zoom in")
  expect scale(tab) == "0.6 s, 0.8 s, 1.0 s, 1.2 s, 1.4 s"
  tab.point_at(css(".overview"), 5.0, 8.0)
  tab.pointer_down()
  tab.pointer_up()
  expect scale(tab) == "0.0 s, 0.2 s, 0.4 s, 0.6 s, 0.8 s, 1.0 s"
  tab.click("Show all")
  expect scale(tab) == "0.0 s, 0.5 s, 1.0 s, 1.5 s, 2.0 s"
}

test "the wheel zooms in until each sample shows" {
  tab = open_with(cross())
  expect tab.count(css(".dots")) == 0
  for _ in 0..30 { tab.scroll_by(css(".plot"), 0.0, -120.0) }
  expect tab.is_disabled("Zoom in") and tab.count(css(".dots")) == 3
}

test "scrolling to the right moves the view later, and keeps its width" {
  tab = open_with([stroke_of(long_line())])
  drag_on_timeline(tab, 500.0, 1000.0)
  tab.click("Zoom in")
  before = tab.bounding_box(css(".overview .shown"))
  tab.scroll_by(css(".plot"), 120.0, 0.0)
  after = tab.bounding_box(css(".overview .shown"))
  expect after.x > before.x + 10.0 and after.width.is_near(before.width, 0.1)
}

// The takes run from 0 to 2 s, from 2.5 to 7.04 s, and from 7.54 to 9.54 s, on a timeline of 10 s.
fn open_three_takes() -> BrowserTab {
  open_takes(takes_of([[blobbed()], [plain(), hooked()], [plain()]]))
}

test "every take's traces and marks show, under its name" {
  tab = open_three_takes()
  expect tab.texts(css(".names button")) == ["Take 1", "Take 2", "Take 3"]
  expect tab.count(css(".lane.speed .trace")) == 4 and tab.count(css(".flag")) == 2
  plot = tab.bounding_box(css(".plot"))
  expect tab.bounding_boxes(css(".names button"))
      .map(name => (1000.0 * (name.x - plot.x) / plot.width).round())
    == [0.0, 225.0, 729.0]
}

test "a take is chosen by its name, or by one of its marks" {
  tab = open_three_takes()
  tab.click(css(".names button", text: "Take 1"))
  expect chosen_take(tab) == "Take 1" and tab.texts(css(".names [aria-pressed=true]")) == ["Take 1"]
  tab.click("Hook at 7.00 s")
  expect chosen_take(tab) == "Take 2" and highlight(tab).starts_with("M50000 5600L")
  expect tab.texts(css(".position")) == ["Stroke 2, sample 401, at 7.000 s"]
}

test "choosing a take that's out of view brings it into view" {
  tab = open_three_takes()
  tab.click("Ceiling at 0.50 s")
  expect tab.texts(css(".names button")) == ["Take 1"]
  choose_take(tab, "Take 3")
  expect tab.texts(css(".names [aria-pressed=true]")) == ["Take 3"]
}

test "a take whose pen always reports 100% has no pressure trace, beside one that has" {
  tab = open_takes(takes_of([repeated(10, blobbed()), repeated(10, always_full())]))
  expect tab.is_visible("Findings (0)") and tab.count(css(".flag")) == 10
  expect tab.count(css(`.pressure .aside .line[d^="M"]`)) == 10
  expect tab.count(css(`.pressure .take:not(.aside) .line[d=""]`)) == 10
  expect tab.texts(css(".absent")) == ["This device doesn't report pressure."]
}
