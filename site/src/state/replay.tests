import test_tabs { BrowserTab, css, wait }
import ../page_helpers { click_paper, open_takes, open_with }
import ../rules/cases { cross, plain }
import ../rules/helpers { takes_of }

with test_tabs

fn cursor(tab: BrowserTab, axis: Str) -> F64 {
  ((tab.attribute(css(".paper .cursor"), axis) else "").to_float() else panic("it's a number"))
    / 100.0
}

// A replay takes up to two frames to start, which is 27 px at 800 px/s.
test "a replay moves the cursor at the pace of the drawing, and ends by itself" {
  tab = open_with(cross())
  tab.click("Replay")
  wait(400ms)
  expect 390.0 <= cursor(tab, "cx") <= 420.0 and tab.is_visible("Stop")
  wait(1200ms)
  expect tab.is_visible("Replay") and tab.count(css(".cursor")) == 0
}

test "a short selection is replayed at a quarter of its speed" {
  tab = open_with(cross())
  click_paper(tab, 300, 280)
  tab.click("Replay")
  wait(1s)
  expect 195.0 <= cursor(tab, "cy") <= 200.0
}

test "leaving the session stops its replay" {
  tab = open_with(cross())
  tab.click("Replay")
  wait(1200ms)
  tab.click("Draw your own")
  wait(100ms)
  expect tab.is_disabled("Replay") and tab.count(css(".cursor")) == 0
}

// Each take is a line of 2 s at 200 px/s.
test "a replay plays the chosen take alone" {
  tab = open_takes(takes_of([[plain()], [plain()], [plain()]]))
  tab.press("j")
  tab.click("Replay")
  wait(1s)
  expect 290.0 <= cursor(tab, "cx") <= 300.0 and tab.has_text(css(".position"), "at 3.")
  wait(1200ms)
  expect tab.is_visible("Replay")
}
