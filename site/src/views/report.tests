import test_tabs { css, wait }
import ../page_helpers { draw, highlight, number_in, open_sheet, open_with }
import ../rules/cases { cross, shaky }
import ../rules/helpers { line, pressed, stroke_of }
import ../rules/recording { Stroke }

with test_tabs

// A ceiling from 10 to 110 ms, a hook at 600 ms, and a dropout from 1100 to 1130 ms.
fn faulty() -> List<Stroke> {
  [
    stroke_of(pressed(0, [30, 60] + List.filled(21, 100) + [40], from: (100, 100))),
    stroke_of(line(500, (100, 200), (4, 0), 21) + line(605, (180, 203), (0, 3), 4)),
    stroke_of(line(1000, (100, 300), (2, 0), 21)),
    stroke_of(line(1130, (152, 300), (2, 0), 21)),
  ]
}

test "each finding is listed with its time and its size" {
  tab = open_with(faulty())
  tab.click("Findings (3)")
  expect tab.texts(css("tbody tr")) == [
    "Ceiling 0.01 s Stuck for 100 ms",
    "Hook 0.60 s Turns 90° for 12 px",
    "Dropout 1.10 s 12 px gap in 30 ms",
  ]
}

test "a finding's row, flag and ring all lead to its own ink" {
  tab = open_with(faulty())
  expect tab.attribute(css(".ring.dropout"), "cx") == "14600"
  expect (tab.attribute(css(".tint"), "d") else "").starts_with("M10400 10000L")
  tab.click("Dropout at 1.10 s")
  expect highlight(tab) == "M14000 30000h0M15200 30000h0"
  tab.click("Findings (3)")
  tab.click("Hook")
  expect highlight(tab) == "M18000 20000L18000 20300L18000 20600L18000 20900L18000 21200h0"
  expect tab.texts(css("[aria-current=true]")) == ["Hook"]
}

test "the diagnosis puts each finding under its suspect" {
  tab = open_with(faulty())
  expect tab.texts(css(".hand strong")) == ["1 hooked ending."]
  expect tab.texts(css(".pen strong")) == ["1 dropout."]
  expect tab.texts(css(".settings strong")) == ["Pressure hit its ceiling once."]
  expect tab.texts(css(".facts")) == ["4 strokes, 91 samples, 200 a second"]
}

test "clean lines blame nothing" {
  tab = open_with(cross())
  expect tab.texts(css(".verdict .badge")) == ["Nothing found", "Nothing found", "Nothing found"]
  tab.click("Findings (0)")
  expect tab.is_visible("No hooks, ceilings or dropouts were found.")
}

test "a mouse's brief break is found as it's drawn, and its pressure isn't judged" {
  tab = open_sheet()
  expect tab.is_visible("Draw a few lines, and this will say how they went.")
  draw(tab, [(100, 100), (150, 100), (200, 100)])
  wait(40ms)
  draw(tab, [(220, 100), (270, 100)])
  wait(100ms)
  draw(tab, [(290, 100), (340, 100)])
  expect tab.has_text(css(".pen h3"), "Your mouse")
  expect tab.texts(css(".pen p")) == ["1 dropout. In 1 of 2 lines. The button may be worn."]
  expect tab.texts(css(".settings p")) == [
    "No pressure was reported, so there's none to judge. If you drew with a pen, check its driver.",
  ]
}

test "a shaking hand's tremor is given in pixels" {
  expect number_in(open_with(shaky()), css(".hand strong")).is_near(0.68, 0.05)
}

// Going to the dropout puts it in the middle of the view.
test "a flag stays over its finding as the view moves" {
  tab = open_with(faulty())
  tab.click("Dropout at 1.10 s")
  (flag, plot) = (tab.bounding_box(css(".flag")), tab.bounding_box(css(".plot")))
  expect (flag.x + flag.width / 2.0).is_near(plot.x + plot.width / 2.0, 1.0)
}
