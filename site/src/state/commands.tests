import test_tabs { BrowserTab, css, open_tab, role }
import ../page_helpers {
  chosen_take, highlight, open_sheet, open_takes, open_with, point_at_time, point_on_paper,
  saved_strokes,
}
import ../rules/cases { blobbed, cross, plain }
import ../rules/helpers { takes_of }

with test_tabs

fn position(tab: BrowserTab) -> Text { tab.texts(css(".position")).join("") }

test "keys step through strokes and samples, and stop at the ends" {
  tab = open_with(cross())
  for key in ["]", "]", "]", ".", "."] { tab.press(key) }
  expect position(tab) == "Stroke 2, sample 3, at 1.010 s"
  for key in [",", ",", ","] { tab.press(key) }
  expect position(tab) == "Stroke 1, sample 101, at 0.500 s"
  for key in ["[", ","] { tab.press(key) }
  expect position(tab) == "Stroke 1, sample 1, at 0.000 s"
}

test "keys go round the findings" {
  tab = open_tab("/")
  tab.click("Findings (9)")
  for key in ["n", "n", "n"] { tab.press(key) }
  expect tab.texts(css("[aria-current=true]")) == ["Hook"]
  for key in ["p", "p", "p", "p"] { tab.press(key) }
  expect tab.texts(css("[aria-current=true]")) == ["Hook"]
    and position(tab).starts_with("Stroke 31,")
}

test "no key does harm on an empty sheet" {
  tab = open_sheet()
  for key in ["n", "p", "]", "[", ".", ",", "i", "o", "r", "-", "0", "delete", "escape"] {
    tab.press(key)
  }

  expect tab.is_visible("Draw the way you always do.") and highlight(tab) == ""
}

test "changing tools in the middle of a stroke keeps the stroke" {
  tab = open_sheet()
  point_on_paper(tab, 100, 100)
  tab.pointer_down()
  point_on_paper(tab, 300, 100)
  tab.press("s")
  point_on_paper(tab, 500, 100)
  tab.pointer_up()
  expect saved_strokes(tab).map(stroke => stroke.samples.size) == [2]
}

test "Escape drops a drag" {
  tab = open_with(cross())
  point_at_time(tab, 100.0)
  tab.pointer_down()
  point_at_time(tab, 300.0)
  expect highlight(tab) != ""
  tab.press("escape")
  tab.pointer_up()
  expect highlight(tab) == ""
}

test "the help lists the keys, and explains takes" {
  tab = open_tab("/")
  tab.click("Help")
  expect tab.has_text(role(:dialog), "Next finding")
  for words in [
    "New take",
    "Previous take",
    "Now and then",
    "Compare",
    "Can't tell",
    "plus that side's jitter",
    "half a step",
    "opposite way",
    "choose Remove",
    "Remove the selected strokes",
  ] {
    expect tab.has_text(role(:dialog), words)
  }

  tab.click("Close")
  expect tab.count(role(:dialog)) == 0
}

test "keys alone select any part of a trace, even across strokes" {
  tab = open_with(cross())
  for key in ["[", ".", "o"] { tab.press(key) }
  expect highlight(tab) == "M30000 10000L30000 10200h0"
  for key in [",", ",", ",", "i"] { tab.press(key) }
  expect highlight(tab) == "M49600 20000L50000 20000h0M30000 10000L30000 10200h0"

  // An end that passes the other takes it along.
  for key in [",", "o"] { tab.press(key) }
  expect highlight(tab) == "M49200 20000h0"
  for key in [".", ".", "i"] { tab.press(key) }
  expect highlight(tab) == "M50000 20000h0"
}

test "keys alone rename a take, and reach Compare and its sides" {
  tab = open_takes(takes_of([[blobbed()], [plain()]]))
  tab.focus(css("#takes"))
  for key in ["tab", "enter"] { tab.press(key) }
  for key in ["n", "i", "b", "t", "enter"] { tab.press(key) }
  expect chosen_take(tab) == "nibt" and highlight(tab) == ""
  for key in ["tab", "end", "tab", "tab", "down"] { tab.press(key) }
  expect tab.texts(css(".changes tbody tr"))[4] == "Ceilings 0 of 1 1 of 1 Can't tell"
}
