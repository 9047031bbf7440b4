import test_tabs { BrowserTab, css, role, wait }
import ../page_helpers {
  choose_take, chosen_take, drag_on_timeline, draw, highlight, open_sheet, open_takes, open_with,
  point_on_paper, rename_take, saved_takes, takes_shown,
}
import ../rules/cases { blobbed, cross, plain }
import ../rules/helpers { repeated, takes_of }

with test_tabs

test "the paper and the report are about the chosen take, which is at first the newest" {
  tab = open_takes(takes_of([repeated(10, blobbed()), repeated(10, plain())]))
  expect chosen_take(tab) == "Take 2" and tab.count(css("#ink > g")) == 10
  expect tab.is_visible("Findings (0)") and tab.count(css(".tint")) == 0
  expect tab.texts(css(".settings .badge")) == ["Nothing found"]
  expect tab.texts(css(".facts")) == ["20 strokes, 8,020 samples, 200 a second"]
  tab.press("]")
  choose_take(tab, "Take 1")
  expect tab.is_visible("Findings (10)") and tab.count(css(".tint")) == 10 and highlight(tab) == ""
  expect tab.texts(css(".settings .badge")) == ["Likely cause"]
  expect tab.has_text(css(".settings p"), "Pressure hit its ceiling 10 times. In 10 of 10 lines.")
}

test "each take has its own tremor and its own advice" {
  tab = open_takes(takes_of([repeated(3, plain(shake: 1.0)), repeated(9, plain())]))
  expect tab.texts(css(".verdict strong")) == ["No smoothing is needed."]
  choose_take(tab, "Take 1")
  expect tab.texts(css(".hand strong")) == ["Tremor of 0.82 px."]
  tab.click(role(:tab, "Smoothing"))
  expect tab.texts(css(".advice p"))
    == ["100 ms of smoothing steadies these lines, and adds 46 ms of lag."]
  tab.click("Preview")
  expect tab.count(css("#previewed > g")) == 3
}

test "a file from before there were takes opens as Take 1" {
  tab = open_with(cross())
  expect chosen_take(tab) == "Take 1" and saved_takes(tab).all.size == 1
}

test "Save keeps every take, whichever is chosen" {
  var takes = takes_of([[blobbed()], [plain()]])
  takes.rename(1, "new nib")
  tab = open_takes(takes)
  expect chosen_take(tab) == "new nib"
  choose_take(tab, "Take 1")
  expect saved_takes(tab) == takes
}

fn draw_line(tab: BrowserTab, y: Int = 100) { draw(tab, [(100, y), (500, y)]) }

fn tool(tab: BrowserTab) -> Text { tab.texts(css(".segmented [aria-pressed=true]")).join("") }

test "takes are started, named and drawn in, and outlast a reload, Save and Open" {
  set_time_limit(120s)
  tab = open_sheet()
  expect tab.is_disabled("New take")
  draw_line(tab)
  tab.click("New take")
  expect tab.is_disabled("New take") and tab.count(css("#ink > g")) == 0
  rename_take(tab, "new nib")
  for y in [100, 200] { draw_line(tab, y: y) }

  choose_take(tab, "Take 1")
  draw_line(tab, y: 300)
  expect tool(tab) == "Select" and tab.count(css("#ink > g")) == 1
  tab.click("Draw")
  draw_line(tab, y: 300)
  expect chosen_take(tab) == "new nib" and tab.count(css("#ink > g")) == 3

  recorded = saved_takes(tab)
  tab.click("New take")
  tab.reload()
  expect chosen_take(tab) == "Take 3" and tool(tab) == "Draw"
  expect takes_shown(tab) == [("Take 1", 1), ("new nib", 3), ("Take 3", 0)]
  expect saved_takes(tab) == recorded
  reopened = open_takes(recorded)
  expect takes_shown(reopened) == [("Take 1", 1), ("new nib", 3)]
  expect saved_takes(reopened) == recorded and not reopened.is_visible("New take")
}

test "there are twelve takes at most, and Clear removes them all" {
  set_time_limit(120s)
  tab = open_sheet()
  for _ in 0..13 {
    draw_line(tab)
    tab.press("t")
  }

  expect chosen_take(tab) == "Take 12" and tab.count(css("#ink > g")) == 2
  expect tab.is_disabled("New take")
  choose_take(tab, "Take 1")
  rename_take(tab, "old nib")
  tab.click("Clear")
  tab.click("Clear it")
  expect takes_shown(tab) == [("Take 1", 0)] and tab.stored_keys(:tab).is_empty()
}

test "a name can have 40 characters, and a blank restores the default" {
  tab = open_with(cross())
  rename_take(tab, "n".repeat(41))
  expect tab.is_disabled("Rename") and tab.is_visible("A name can have up to 40 characters.")
  tab.click("Cancel")
  expect chosen_take(tab) == "Take 1"
  rename_take(tab, "n".repeat(40))
  expect chosen_take(tab) == "n".repeat(40) and saved_takes(tab).title(0) == "n".repeat(40)
  rename_take(tab, "  ")
  expect chosen_take(tab) == "Take 1"
}

test "a new take in the middle of a stroke leaves the stroke in the take that it began in" {
  tab = open_sheet()
  point_on_paper(tab, 100, 100)
  tab.pointer_down()
  point_on_paper(tab, 300, 100)
  tab.press("t")
  point_on_paper(tab, 500, 100)
  tab.pointer_up()
  expect takes_shown(tab) == [("Take 1", 1), ("Take 2", 0)]
}

test "selecting in an older take turns to Select, and a new take turns to Draw" {
  tab = open_sheet()
  draw_line(tab)
  tab.click("New take")
  wait(1s)
  draw_line(tab)
  drag_on_timeline(tab, 900.0, 500.0)
  expect chosen_take(tab) == "Take 2" and tool(tab) == "Draw" and highlight(tab) != ""
  drag_on_timeline(tab, 200.0, 10.0)
  expect chosen_take(tab) == "Take 1" and tool(tab) == "Select" and highlight(tab) != ""
  tab.click("New take")
  expect chosen_take(tab) == "Take 3" and tool(tab) == "Draw" and highlight(tab) == ""
}

test "the paper stays put as takes are named and chosen, and as a preview comes on" {
  tab = open_sheet()
  tab.resize(1280, 800)
  paper = tab.bounding_box(css(".paper"))
  draw_line(tab)
  tab.click(role(:tab, "Smoothing"))
  tab.click("Smooth over 100 ms")
  tab.click("New take")
  rename_take(tab, "W".repeat(40))
  expect tab.bounding_box(css(".paper")) == paper
  tab.press("j")
  expect tab.bounding_box(css(".paper")) == paper
}
