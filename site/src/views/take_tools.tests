import test_tabs { css, role }
import ../page_helpers {
  choose_take, chosen_take, cross, highlight, open_takes, open_with, saved_takes,
}
import ../rules/cases { blobbed, plain, repeated, takes_of }

with test_tabs

test "the paper and the report are about the chosen take, which is at first the newest" {
  tab = open_takes(takes_of([repeated(10, blobbed()), repeated(10, plain())]))
  expect chosen_take(tab) == "Take 2" and tab.count(css("#ink > g")) == 10
  expect tab.is_visible("Findings (0)") and tab.count(css(".tint")) == 0
  expect tab.texts(css(".settings .badge")) == ["Nothing found"]
  expect tab.texts(css(".facts")) == ["20 strokes, 8,020 samples, 200 a second"]
  tab.press("]")
  choose_take(tab, "Take 1")
  expect tab.is_visible("Findings (10)") and tab.count(css(".tint")) == 10 and highlight(tab) == ""
  expect tab.texts(css(".settings .badge")) == ["Likely cause"]
  expect tab.has_text(css(".settings p"), "Pressure hit its ceiling 10 times. In 10 of 10 lines.")
}

test "each take has its own tremor and its own advice" {
  tab = open_takes(takes_of([repeated(3, plain(shake: 1.0)), repeated(9, plain())]))
  expect tab.texts(css(".verdict strong")) == ["No smoothing is needed."]
  choose_take(tab, "Take 1")
  expect tab.texts(css(".hand strong")) == ["Tremor of 0.79 px."]
  tab.click(role(:tab, "Smoothing"))
  expect tab.texts(css(".advice p"))
    == ["100 ms of smoothing steadies these lines, and adds 46 ms of lag."]
  tab.click("Preview")
  expect tab.count(css("#previewed > g")) == 3
}

test "a file from before there were takes opens as Take 1" {
  tab = open_with(cross())
  expect chosen_take(tab) == "Take 1" and saved_takes(tab).all.size == 1
}

test "Save keeps every take, whichever is chosen" {
  var takes = takes_of([[blobbed()], [plain()]])
  takes.rename(1, "new nib")
  tab = open_takes(takes)
  expect chosen_take(tab) == "new nib"
  choose_take(tab, "Take 1")
  expect saved_takes(tab) == takes
}
