import test_tabs { BrowserTab, css, role }
import ../page_helpers {
  choose_take, chosen_take, click_paper, drag_on_paper, drag_on_timeline, draw, highlight,
  open_file, open_sheet_of, open_takes, pick, picked, point_at_time, saved_takes, takes_shown,
}
import ../rules/cases { blobbed, hooked, plain }
import ../rules/geometry { pixel }
import ../rules/helpers {
  Drawn, drawn_at, repeated, sample, stroke_of, takes_of, traced, with_takes,
}
import ../rules/session_file { write_takes }
import ../rules/takes { Takes }

with test_tabs

// One take of these lines, each at its own height.
fn at_heights(heights: [Int], line: Drawn = plain()) -> Takes {
  lines: List<Drawn> = List.filled_by(heights.size, number => {
    var samples = line[0].samples

    // `takes_of` will put each line 6 px below the one before.
    for edit sample in samples { sample.at.y = (heights[number] - 6 * number) * pixel }
    [stroke_of(samples)]
  })

  takes_of([lines])
}

// Each stroke's height in pixels, and its start and end in milliseconds, as Save has them.
fn layout(tab: BrowserTab) -> List<(Int, Int, Int)> {
  saved_takes(tab)
    .joined().strokes
    .map(stroke => (stroke.samples[0].at.y / pixel, stroke.start() / 1000, stroke.end() / 1000))
}

fn question(tab: BrowserTab) -> Text { tab.texts(css("dialog h2")).join("") }

fn facts(tab: BrowserTab) -> Text { tab.texts(css(".facts")).join("") }

fn remove(tab: BrowserTab, answer: Str = "Remove it") {
  tab.click("Remove")
  tab.click(answer)
}

test "Remove asks, takes out the line that was clicked, and closes up the timeline" {
  tab = open_sheet_of(at_heights([100, 200, 300]))
  expect tab.is_disabled("Remove")
  click_paper(tab, 300, 200)
  tab.click("Remove")
  expect question(tab) == "Remove 1 stroke?"
  tab.click("Cancel")
  expect tab.count(css("#ink > g")) == 3 and highlight(tab).starts_with("M10000 20000L")

  remove(tab)
  expect facts(tab) == "2 strokes, 802 samples, 200 a second"
  expect highlight(tab) == "" and tab.is_disabled("Remove")
  expect layout(tab) == [(100, 0, 2000), (300, 2500, 4500)]

  // The timeline is now 6 s long.
  click_paper(tab, 300, 300)
  tab.click("Show all")
  expect tab.attribute(css(".plot .selected"), "style") == "left: 41.667%; width: 33.333%;"
  tab.press("escape")
  drag_on_timeline(tab, 2400.0, 4600.0, length_ms: 6000.0)
  expect highlight(tab).starts_with("M10000 30000L") and highlight(tab).ends_with("L50000 30000h0")
}

test "a box takes out each line that it touches, whole" {
  tab = open_sheet_of(at_heights([100, 300, 120, 400]))
  drag_on_paper(tab, (80, 80), (130, 140))
  tab.click("Remove")
  expect question(tab) == "Remove 2 strokes?"
  tab.click("Remove them")
  expect layout(tab) == [(300, 0, 2000), (400, 2500, 4500)]
}

test "a removal in an older take brings Compare up to date, and only moves the newer take" {
  set_time_limit(120s)
  tab = open_sheet_of(takes_of([
    repeated(4, hooked()) + repeated(6, plain()),
    repeated(10, plain()),
  ]))
  cards = tab.texts(css(".part"))
  expect layout(tab)[10].1 == 25_160
  tab.click(role(:tab, "Compare"))
  expect tab.texts(css(".changes tbody tr"))[2] == "Hooks 4 of 10 0 of 10 Better"

  choose_take(tab, "Take 1")
  drag_on_paper(tab, (80, 40), (130, 58))
  remove(tab, answer: "Remove them")
  expect chosen_take(tab) == "Take 1" and tab.is_visible("Findings (2)")
  expect tab.texts(css(".changes tbody tr"))[2] == "Hooks 2 of 8 0 of 10 No clear change"
  expect layout(tab)[8].1 == 20_080

  choose_take(tab, "Take 2")
  tab.click(role(:tab, "Diagnosis"))
  expect tab.texts(css(".part")) == cards and tab.is_visible("No smoothing is needed.")
}

test "a ceiling that took two strokes to show goes with either of them" {
  tab = open_sheet_of(at_heights([100, 200], line: blobbed(percent: 80)))
  expect tab.is_visible("Findings (2)")
  click_paper(tab, 400, each(100, 200))
  remove(tab)
  expect tab.is_visible("Findings (0)") and tab.texts(css(".settings .badge")) == ["Nothing found"]
}

fn one_line_each(count: Size) -> Takes { takes_of(List.filled(count, repeated(1, plain()))) }

fn remove_line_of(tab: BrowserTab, title: Str) {
  choose_take(tab, title)
  click_paper(tab, 300, 50)
  remove(tab)
}

test "an older take goes with its last line, the newest stays, and picked sides follow" {
  set_time_limit(120s)
  var takes = one_line_each(3)
  takes.rename(1, "new nib")
  tab = open_sheet_of(takes)
  tab.click(role(:tab, "Compare"))
  pick(tab, "Before", "Take 3")

  // A test's step can't choose what a list already shows, so test/picking.mjs does that.
  for title in ["Take 1", "new nib"] { pick(tab, "After", title) }

  remove_line_of(tab, "Take 1")
  expect chosen_take(tab) == "Take 2" and picked(tab) == ["Take 2", "new nib"]
  expect takes_shown(tab) == [("new nib", 1), ("Take 2", 1)]
  expect layout(tab) == [(50, 0, 2000), (50, 2500, 4500)]

  remove_line_of(tab, "Take 2")
  expect tab.has_text(css(".part"), "There's nothing to compare yet.")
  expect chosen_take(tab) == "Take 2" and tab.count(css("#ink > g")) == 0

  // The side that lost its ink isn't picked now, so it keeps clear of the one that still is.
  draw(tab, [(100, 100), (500, 100)])
  expect tab.count(css("#ink > g")) == 1 and picked(tab) == ["Take 2", "new nib"]
}

test "a take that goes makes room for a new one" {
  tab = open_sheet_of(one_line_each(12))
  expect tab.is_disabled("New take")
  remove_line_of(tab, "Take 1")
  expect chosen_take(tab) == "Take 11" and not tab.is_disabled("New take")
}

test "a removal outlasts a reload, and a new line comes after what's left" {
  set_time_limit(120s)
  tab = open_sheet_of(at_heights([100, 200, 300]))
  click_paper(tab, 300, 200)
  remove(tab)
  tab.reload()
  expect layout(tab) == [(100, 0, 2000), (300, 2500, 4500)]
  draw(tab, [(100, 400), (500, 400)])
  expect layout(open_takes(saved_takes(tab)))
    == [(100, 0, 2000), (300, 2500, 4500), (400, 5100, 5120)]
}

test "the toolbar fits a phone in two rows, and the paper stays put as Remove comes on" {
  tab = open_sheet_of(at_heights([100]))
  tab.resize(360, 740)
  paper = tab.bounding_box(css(".paper"))
  click_paper(tab, 300, 100)
  expect not tab.is_disabled("Remove") and tab.bounding_box(css(".paper")) == paper
  expect tab.bounding_box(css(".toolbar")).height < 90.0
  expect not tab.overflows_horizontally(css("html"))
}

test "Delete and Backspace remove the lines under a drag along a trace" {
  tab = open_sheet_of(at_heights([50, 100, 150, 200, 250]))
  drag_on_timeline(tab, 1000.0, 3000.0, length_ms: 14_000.0)
  tab.press(each("delete", "backspace"))
  expect question(tab) == "Remove 2 strokes?"
  tab.click("Remove them")
  expect facts(tab) == "3 strokes, 1,203 samples, 200 a second"
  expect layout(tab) == [(150, 0, 2000), (200, 2500, 4500), (250, 5000, 7000)]
}

test "a sample or a file has no Remove, and Delete does nothing there" {
  tab = open_sheet_of(at_heights([100]))
  if each(true, false) {
    open_file(tab, "lines.json", write_takes(at_heights([100, 200])))
  } else {
    tab.click(css("#sessions"))
    tab.click("Sample: A worn pen")
  }

  before = facts(tab)
  for key in ["]", "delete", "backspace"] { tab.press(key) }
  expect highlight(tab) != "" and not tab.is_visible("Remove")
  expect question(tab) == "" and facts(tab) == before
  tab.click("Back to your sheet")
  expect tab.is_visible("Remove") and tab.count(css("#ink > g")) == 1
}

test "Backspace in a take's name only edits the name" {
  tab = open_sheet_of(at_heights([100]))
  tab.press("]")
  tab.click("Rename take")
  for key in ["n", "i", "b", "s", "backspace", "delete", "enter"] { tab.press(key) }
  expect chosen_take(tab) == "nib" and question(tab) == ""
  expect tab.count(css("#ink > g")) == 1 and highlight(tab) != ""
}

test "the keys still work once Remove has gone off under the focus, and a replay has stopped" {
  tab = open_sheet_of(at_heights([100, 200]))
  for key in ["[", "r"] { tab.press(key) }
  expect tab.is_visible("Stop")
  remove(tab)
  expect tab.is_visible("Replay")
  for key in ["]", "delete"] { tab.press(key) }
  tab.click("Remove it")
  expect tab.is_visible("Draw the way you always do.")
}

test "a stroke whose lift was lost is kept, and moves up with the rest" {
  tab = open_sheet_of(at_heights([100, 200]))
  tab.click("Draw")
  tab.finger_down(css(".paper"), 100.0, 0.0)
  for key in ["]", "delete"] { tab.press(key) }
  tab.click("Remove it")
  expect layout(tab) == [(200, 0, 2000), (0, 2600, 2600)]
}

test "Delete in the middle of a drag is about the take that the drag began in" {
  tab = open_sheet_of(takes_of([[hooked(), plain()], [plain()]]))
  point_at_time(tab, 500.0, length_ms: 8000.0)
  tab.pointer_down()
  point_at_time(tab, 1000.0, length_ms: 8000.0)
  tab.press("delete")
  tab.pointer_up()
  tab.click("Remove it")
  expect chosen_take(tab) == "Take 1" and layout(tab) == [(56, 0, 2000), (50, 2500, 4500)]
}

test "Delete works on a line that's clicked after a side was picked" {
  tab = open_sheet_of(one_line_each(2))
  tab.click(role(:tab, "Compare"))
  tab.focus(role(:field, "Before"))
  click_paper(tab, 300, 50)
  tab.press("delete")
  expect question(tab) == "Remove 1 stroke?"
}

// A line up to 1 s, dots at 1.02 s and 1.05 s, and the rest of the line from 1.6 s.
fn open_dotted_rest() -> BrowserTab {
  open_sheet_of(with_takes([
    [
      stroke_of(traced(1000, t => (100.0 + 200.0 * t, 200.0))),
      stroke_of([sample(1020, 300, 230)]),
      stroke_of([sample(1050, 300, 260)]),
      drawn_at(1600, traced(900, t => (320.0 + 200.0 * t, 200.0)), :pen),
    ],
  ]))
}

test "two removals in turn make no dropout out of a rest" {
  set_time_limit(120s)
  (heights, starts) = each(([260, 230], [1101, 1081]), ([230, 260], [1600, 1081]))
  tab = open_dotted_rest()
  for i, y in heights {
    click_paper(tab, 300, y)
    remove(tab)
    expect tab.is_visible("Findings (0)") and layout(tab).last()?.1 == starts[i]
  }
}

test "nor does removing both at once" {
  tab = open_dotted_rest()
  drag_on_paper(tab, (280, 220), (310, 280))
  remove(tab, answer: "Remove them")
  expect tab.is_visible("Findings (0)") and layout(tab) == [(200, 0, 1000), (200, 1081, 1981)]
}
