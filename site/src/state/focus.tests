import test_tabs { BrowserTab, css }
import ../page_helpers {
  click_paper, cross, drag_on_paper, drag_on_timeline, highlight, on_paper, open_with,
  point_at_time, point_on_paper,
}

with test_tabs

// Where each selected band begins and ends, in percent of the timeline's width.
fn bands(tab: BrowserTab) -> List<(F64, F64)> {
  plot = tab.bounding_box(css(".plot"))
  tab.bounding_boxes(css(".plot .selected")).map(band => {
    left = band.x - plot.x
    ((100.0 * left / plot.width).round(), (100.0 * (left + band.width) / plot.width).round())
  })
}

test "selecting part of a trace highlights just that ink, whichever way it's dragged" {
  tab = open_with(cross())
  drag_on_timeline(tab, 1007.5, 487.5)
  expect highlight(tab) == "M49200 20000L49600 20000L50000 20000h0M30000 10000L30000 10200h0"
  drag_on_timeline(tab, 600.0, 900.0)
  expect highlight(tab) == ""
}

// The view is the stroke's 500 ms with 150 ms on each side.
test "clicking ink finds its trace and its own sample" {
  tab = open_with(cross())
  click_paper(tab, 302, 280)
  expect tab.texts(css(".position")) == ["Stroke 2, sample 91, at 1.450 s"]
  expect tab.texts(css(".readings dd")) == ["40%", "400 px/s", "0.00 px"]
  expect bands(tab) == [(19.0, 81.0)]
  click_paper(tab, 800, 400)
  expect highlight(tab) == "" and tab.count(css(".plot .selected")) == 0
}

// The box catches 220 to 280 ms and 1195 to 1305 ms.
test "a box round a crossing finds both strokes' traces" {
  tab = open_with(cross())
  drag_on_paper(tab, (278, 179), (322, 221))
  tab.click("Show all")
  expect bands(tab) == [(11.0, 14.0), (60.0, 65.0)]
}

test "pointing at a trace marks its ink, but not in a rest" {
  tab = open_with(cross())
  point_at_time(tab, 100.0)
  expect tab.attribute(css(".paper .cursor"), "cx") == "18000"
  expect tab.texts(css(".readings dd")) == ["30%", "800 px/s", "0.00 px"]
  point_at_time(tab, 750.0)
  expect tab.count(css(".cursor")) == 0
}

test "a drag that's interrupted leaves the selection as it was" {
  tab = open_with(cross())
  click_paper(tab, 302, 280)
  before = highlight(tab)
  (from, to) = (on_paper(tab, 90, 150), on_paper(tab, 200, 250))
  tab.finger_down(css(".paper"), from.0, from.1)
  tab.finger_move(css(".paper"), to.0, to.1)
  expect highlight(tab).starts_with("M10000 20000L")
  tab.cancel_touch()
  expect highlight(tab) == before and tab.count(css(".sweep")) == 0
}

test "two fingers zoom the timeline, and select nothing" {
  tab = open_with(cross())
  tab.finger_down(css(".plot"), 200.0, 50.0)
  tab.finger_down(css(".plot"), 300.0, 50.0, finger: 2)
  tab.finger_move(css(".plot"), 500.0, 50.0, finger: 2)
  tab.finger_up(finger: 2)
  tab.finger_up()
  expect tab.is_enabled("Show all") and highlight(tab) == ""
}

test "opening another session drops the selection and the zoom" {
  tab = open_with(cross())
  click_paper(tab, 302, 280)
  point_on_paper(tab, 200, 200)
  tab.click(css("#sessions"))
  tab.click("Sample: A worn pen")
  expect highlight(tab) == "" and tab.count(css(".cursor")) == 0 and tab.is_disabled("Show all")
}
