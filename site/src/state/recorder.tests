import test_tabs { css, wait }
import ../page_helpers {
  click_paper, draw, highlight, on_paper, open_sheet, point_on_paper, saved_strokes,
}
import ../rules/geometry { to_pixels }
import ../rules/recording { millisecond }

with test_tabs

fn course(stroke: Stroke) -> List<(F64, F64)> {
  stroke.samples.map(sample => (to_pixels(sample.at.x).round(), to_pixels(sample.at.y).round()))
}

test "the press, each move and the lift are recorded, where and when they happened" {
  tab = open_sheet()
  expect tab.is_visible("Draw the way you always do.") and tab.is_disabled("Save")
  draw(tab, [(100, 100), (200, 150), (900, 450)])
  [stroke] = saved_strokes(tab) else panic("there's one stroke")
  expect stroke.device == :mouse
  expect course(stroke) == [(100.0, 100.0), (200.0, 150.0), (900.0, 450.0), (900.0, 450.0)]
  expect stroke.samples.map(sample => sample.time / millisecond) == [0, 20, 40, 40]
}

test "a short rest is kept, and a long one is shortened" {
  tab = open_sheet()
  for rest in [50ms, 5m, 0ms] {
    draw(tab, [(100, 100), (200, 150)])
    wait(rest)
  }

  expect saved_strokes(tab).map(stroke => stroke.start() / millisecond) == [0, 70, 690]
}

test "ink and its trace show while the pointer is still down" {
  tab = open_sheet()
  point_on_paper(tab, 100, 100)
  tab.pointer_down()
  wait(3s)
  point_on_paper(tab, 400, 100)
  expect tab.count(css(".wet path")) == 1
  expect tab.attribute(css(".lane.speed .line"), "d") == "M0 0L750 0h0"
}

test "a mouse has an even line and no pressure trace, even while it's still down" {
  tab = open_sheet()
  point_on_paper(tab, 100, 100)
  tab.pointer_down()
  wait(1s)
  point_on_paper(tab, 400, 100)
  expect tab.attribute(css(".wet path"), "stroke-width") == "300"
  expect tab.attribute(css(".lane.pressure .line"), "d") == ""
}

test "a second finger doesn't draw, and an interrupted stroke is kept" {
  tab = open_sheet()
  (from, to, other) = (on_paper(tab, 100, 100), on_paper(tab, 300, 100), on_paper(tab, 600, 400))
  tab.finger_down(css(".paper"), from.0, from.1)
  tab.finger_down(css(".paper"), other.0, other.1, finger: 2)
  tab.finger_move(css(".paper"), other.0, other.1 + 30.0, finger: 2)
  tab.finger_up(finger: 2)
  tab.finger_move(css(".paper"), to.0, to.1)
  tab.cancel_touch()
  [stroke] = saved_strokes(tab) else panic("there's one stroke")
  expect stroke.device == :touch and course(stroke).all(point => point.1 == 100.0)
  expect course(stroke).last() == (300.0, 100.0)
}

test "Select picks ink, and draws none" {
  tab = open_sheet()
  draw(tab, [(100, 100), (500, 100)])
  tab.click("Select")
  click_paper(tab, 300, 100)
  expect highlight(tab) != "" and saved_strokes(tab).size == 1
}

test "the sheet waits while a sample is open, and is only cleared after asking" {
  tab = open_sheet()
  draw(tab, [(100, 100), (500, 100)])
  tab.click(css("#sessions"))
  tab.click("Sample: A worn pen")
  tab.click("Back to your sheet")
  tab.click("Clear")
  tab.click("Cancel")
  expect tab.count(css("#ink > g")) == 1
  tab.click("Clear")
  tab.click("Clear it")
  expect tab.count(css("#ink > g")) == 0
  draw(tab, [(100, 100), (500, 100)])
  expect saved_strokes(tab).map(stroke => stroke.start()) == [0]
}
