import test_tabs { BrowserTab, css, role, wait }
import ../page_helpers {
  chosen_take, click_paper, drag_on_paper, drag_on_timeline, highlight, on_paper, open_takes,
  open_with, point_at_time, point_on_paper,
}
import ../rules/cases { blobbed, cross, plain }
import ../rules/helpers { line, repeated, stroke_of, takes_of, with_takes }

with test_tabs

// Where each selected band begins and ends, in percent of the timeline's width.
fn bands(tab: BrowserTab) -> List<(F64, F64)> {
  plot = tab.bounding_box(css(".plot"))
  tab.bounding_boxes(css(".plot .selected")).map(band => {
    left = band.x - plot.x
    ((100.0 * left / plot.width).round(), (100.0 * (left + band.width) / plot.width).round())
  })
}

test "selecting part of a trace highlights just that ink, whichever way it's dragged" {
  tab = open_with(cross())
  drag_on_timeline(tab, 1007.5, 487.5)
  expect highlight(tab) == "M49200 20000L49600 20000L50000 20000h0M30000 10000L30000 10200h0"
  drag_on_timeline(tab, 600.0, 900.0)
  expect highlight(tab) == ""
}

// The view is the stroke's 500 ms with 150 ms on each side.
test "clicking ink finds its trace and its own sample" {
  tab = open_with(cross())
  click_paper(tab, 302, 280)
  expect tab.texts(css(".position")) == ["Stroke 2, sample 91, at 1.450 s"]
  expect tab.texts(css(".readings dd")) == ["40%", "400 px/s", "0.00 px"]
  expect bands(tab) == [(19.0, 81.0)]
  click_paper(tab, 800, 400)
  expect highlight(tab) == "" and tab.count(css(".plot .selected")) == 0
}

// The box catches 220 to 280 ms and 1195 to 1305 ms.
test "a box round a crossing finds both strokes' traces" {
  tab = open_with(cross())
  drag_on_paper(tab, (278, 179), (322, 221))
  tab.click("Show all")
  expect bands(tab) == [(11.0, 14.0), (60.0, 65.0)]
}

test "pointing at a trace marks its ink, but not in a rest" {
  tab = open_with(cross())
  point_at_time(tab, 100.0)
  expect tab.attribute(css(".paper .cursor"), "cx") == "18000"
  expect tab.texts(css(".readings dd")) == ["30%", "800 px/s", "0.00 px"]
  point_at_time(tab, 750.0)
  expect tab.count(css(".cursor")) == 0
}

test "a drag that's interrupted leaves the selection as it was" {
  tab = open_with(cross())
  click_paper(tab, 302, 280)
  before = highlight(tab)
  (from, to) = (on_paper(tab, 90, 150), on_paper(tab, 200, 250))
  tab.finger_down(css(".paper"), from.0, from.1)
  tab.finger_move(css(".paper"), to.0, to.1)
  expect highlight(tab).starts_with("M10000 20000L")
  tab.cancel_touch()
  expect highlight(tab) == before and tab.count(css(".sweep")) == 0
}

test "two fingers zoom the timeline, and select nothing" {
  tab = open_with(cross())
  tab.finger_down(css(".plot"), 200.0, 50.0)
  tab.finger_down(css(".plot"), 300.0, 50.0, finger: 2)
  tab.finger_move(css(".plot"), 500.0, 50.0, finger: 2)
  tab.finger_up(finger: 2)
  tab.finger_up()
  expect tab.is_enabled("Show all") and highlight(tab) == ""
}

test "opening another session drops the selection and the zoom" {
  tab = open_with(cross())
  click_paper(tab, 302, 280)
  point_on_paper(tab, 200, 200)
  tab.click(css("#sessions"))
  tab.click("Sample: A worn pen")
  expect highlight(tab) == "" and tab.count(css(".cursor")) == 0 and tab.is_disabled("Show all")
}

// The count of selected samples, and their top pressure.
fn selected(tab: BrowserTab) -> (Text, Text) {
  figures = tab.texts(css(".closeup dd"))
  (figures[0], figures[2])
}

// The timeline is 50 s long. Take 1's last line runs from 22.5 s, and Take 2's first from 25 s.
test "a selection never leaves the take that it starts in, with or without a preview" {
  set_time_limit(120s)
  tab = open_takes(takes_of([repeated(10, blobbed()), repeated(10, plain())]))
  has_preview = each(false, true)
  if has_preview {
    tab.click(role(:tab, "Smoothing"))
    tab.type(css("input[type=range]"), "6")
  }

  drag_on_paper(tab, (50, 20), (600, 200))
  expect selected(tab) == ("4,010", "60%") and bands(tab).size == 10
  tab.press("0")
  expect bands(tab)[0] == (50.0, 54.0)

  drag_on_timeline(tab, 23_497.5, 30_000.0, length_ms: 50_000.0)
  expect chosen_take(tab) == "Take 1" and tab.count(css(".tint")) == 10
  expect selected(tab) == ("201", "100%") and bands(tab) == [(47.0, 49.0)]
  expect highlight(tab).starts_with("M30000 10400L")

  drag_on_timeline(tab, 26_002.5, 20_000.0, length_ms: 50_000.0)
  expect chosen_take(tab) == "Take 2" and tab.count(css(".tint")) == 0
  expect selected(tab) == ("201", "50%") and bands(tab) == [(50.0, 52.0)]
  expect highlight(tab).starts_with("M10000 5000L")
  expect tab.count(css("#previewed > g")) == if has_preview { 10 } else { 0 }
}

// Take 1 is one short stroke from 0 to 0.2 s, and Take 2 is the cross, from 0.3 s.
fn open_dash_and_cross() -> BrowserTab {
  later = [line(300, (100, 200), (4, 0), 101), line(1000, (300, 100), (0, 2), 101)]
  open_takes(with_takes([
    [stroke_of(line(0, (260, 280), (2, 0), 41))],
    later.map(it => stroke_of(it)),
  ]))
}

test "ink leads to the chosen take's samples, though another drew in the same place" {
  tab = open_dash_and_cross()
  click_paper(tab, 300, 280)
  expect tab.texts(css(".position")) == ["Stroke 2, sample 91, at 1.450 s"]
  tab.press("j")
  click_paper(tab, 300, 280)
  expect tab.texts(css(".position")) == ["Stroke 1, sample 21, at 0.100 s"]
}

test "pointing at another take's trace marks no ink, and clicking it chooses that take" {
  tab = open_dash_and_cross()
  point_at_time(tab, 100.0)
  expect tab.count(css(".cursor")) == 0 and chosen_take(tab) == "Take 2"
  tab.pointer_down()
  tab.pointer_up()
  expect chosen_take(tab) == "Take 1" and selected(tab).0 == "41"
}

test "a drag in another take shows it, but chooses nothing if it's interrupted or is a pinch" {
  tab = open_dash_and_cross()
  click_paper(tab, 300, 280)
  tab.press("0")
  before = highlight(tab)
  tab.finger_down(css(".plot"), 10.0, 50.0)
  tab.finger_move(css(".plot"), 60.0, 50.0)
  expect tab.count(css("#ink > g")) == 1 and highlight(tab).contains(" 28000L")
  if each("interrupted", "pinch") == "pinch" {
    tab.finger_down(css(".plot"), 300.0, 50.0, finger: 2)
    tab.finger_up(finger: 2)
    tab.finger_up()
  } else {
    tab.cancel_touch()
  }

  expect chosen_take(tab) == "Take 2" and highlight(tab) == before
}

test "no key does harm in the middle of a drag in another take" {
  set_time_limit(120s)
  tab = open_dash_and_cross()
  for key in ["n", "]", ".", "o", "r", "j", "k", "escape", "d"] {
    for setup in ["k", "]", "]", "0", "r"] { tab.press(setup) }
    point_at_time(tab, 50.0)
    tab.pointer_down()
    point_at_time(tab, 150.0)
    tab.press(key)
    wait(50ms)

    // Some of those keys move the view.
    tab.press("0")
    point_at_time(tab, 900.0)
    tab.pointer_up()
    expect chosen_take(tab) == "Take 1"
    expect highlight(tab).ends_with("L34000 28000h0") == (key != "d")
  }
}

test "keys step from take to take, and never step out of one" {
  tab = open_dash_and_cross()
  for key in ["k", "[", "[", "[", ","] { tab.press(key) }
  expect tab.texts(css(".position")) == ["Stroke 1, sample 1, at 0.300 s"]
  for key in ["j", "j", "]", "]"] { tab.press(key) }
  expect chosen_take(tab) == "Take 1"
    and tab.texts(css(".position")) == ["Stroke 1, sample 1, at 0.000 s"]
}
