import test_tabs { BrowserTab, css }
import ../page_helpers {
  choose_take, draw, open_file, open_sheet, open_sheet_of, saved_strokes, saved_takes, takes_shown,
}
import ../rules/cases { dot }
import ../rules/helpers { repeated, takes_of, write_recording }
import ../rules/recording { Recording }

with test_tabs

test "the sheet comes back after a reload, and drawing goes on after a rest" {
  tab = open_sheet()
  draw(tab, [(100, 100), (200, 100)])
  before = saved_strokes(tab)
  tab.reload()
  expect saved_strokes(tab) == before
  draw(tab, [(210, 100), (300, 100)])
  expect saved_strokes(tab).map(stroke => stroke.start()) == [0, 620_000]
}

test "a sheet that was cleared stays cleared" {
  tab = open_sheet()
  draw(tab, [(100, 100), (200, 100)])
  tab.click("Clear")
  tab.click("Clear it")
  tab.reload()
  expect tab.is_visible("Draw your own") and tab.stored_keys(:tab).is_empty()
}

test "the strokes before a damaged one come back, and those after it never do" {
  tab = open_sheet()
  for y in [100, 200, 300] { draw(tab, [(100, y), (200, y)]) }
  tab.store(:tab, "stroke-1", "damaged")
  tab.store(:tab, "stroke-2", `{"device":"pen","samples":[[9000000,0,0,0]]}`)
  tab.reload()
  draw(tab, [(100, 400), (200, 400)])
  tab.reload()
  expect tab.count(css("#ink > g")) == 2
}

test "with no room, drawing goes on and the person is told once" {
  tab = open_sheet()
  tab.set_storage_full(true)
  for y in [100, 200] { draw(tab, [(100, y), (200, y)]) }
  expect tab.count(css("#ink > g")) == 2
  expect tab.count(css(".toast"), showing: "won't outlast a reload") == 1
}

test "a take that began after a damaged stroke never comes back either" {
  tab = open_sheet()
  for y in [100, 200] { draw(tab, [(100, y), (200, y)]) }
  tab.click("New take")
  tab.store(:tab, "stroke-1", "damaged")
  tab.reload()
  for y in [300, 400] { draw(tab, [(100, y), (200, y)]) }
  tab.reload()
  expect takes_shown(tab) == [("Take 1", 3)]
}

test "if there was no room for a take, its strokes don't come back in the one before" {
  tab = open_sheet()
  draw(tab, [(100, 100), (200, 100)])
  tab.set_storage_full(true)
  tab.click("New take")
  tab.set_storage_full(false)
  draw(tab, [(100, 200), (200, 200)])
  expect tab.count(css(".toast"), showing: "won't outlast a reload") == 1
  tab.reload()
  expect takes_shown(tab) == [("Take 1", 1)]
}

// A finger draws a line, and its lift never comes.
fn leave_a_stroke_wet(tab: BrowserTab) {
  tab.finger_down(css(".paper"), 100.0, 200.0)
  tab.finger_move(css(".paper"), 300.0, 200.0)
  expect tab.count(css(".wet path")) == 1
}

test "a stroke whose lift was lost is saved too" {
  tab = open_sheet()
  draw(tab, [(100, 100), (200, 100)])
  leave_a_stroke_wet(tab)
  expect saved_strokes(tab).size == 2
}

test "whatever she does after a lost lift, the stroke is kept" {
  set_time_limit(120s)
  tab = open_sheet()
  leave_a_stroke_wet(tab)
  match each("reload", "save", "select", "open") {
    "save" => { expect saved_strokes(tab).size == 1 }
    "select" => tab.press("s")
    "open" => open_file(tab, "other.json", write_recording(Recording()))
    else => {}
  }

  tab.reload()
  expect tab.texts(css("#sessions")) == ["Your sheet"] and tab.count(css("#ink > g")) == 1
}

// It counts the chosen take's strokes from 1.
fn remove_stroke(tab: BrowserTab, count: Int) {
  for _ in 0..count { tab.press("]") }
  tab.press("delete")
  tab.click("Remove it")
}

test "whichever stroke is removed, the takes and their names come back as they were left" {
  set_time_limit(120s)
  var takes = takes_of([repeated(1, dot()), repeated(2, dot()), repeated(1, dot())])
  expect takes.start_new()
  for number, name in ["a", "b", "", "d"] { takes.rename(number, name) }
  tab = open_sheet_of(takes)
  (title, count, left) = each(
    ("a", 1, "b 2, Take 2 1, d 0"),
    ("b", 1, "a 1, b 1, Take 3 1, d 0"),
    ("b", 2, "a 1, b 1, Take 3 1, d 0"),
    ("Take 3", 1, "a 1, b 2, d 0"),
  )

  choose_take(tab, title)
  remove_stroke(tab, count)
  before = saved_takes(tab)
  tab.reload()
  expect takes_shown(tab).map(((name, strokes)) => "{name} {strokes}").join(", ") == left
  expect saved_takes(tab) == before
}

fn heights(tab: BrowserTab) -> List<Int> {
  saved_strokes(tab).map(stroke => stroke.samples[0].at.y / 100)
}

test "a removal that makes room keeps the strokes that had none" {
  tab = open_sheet_of(takes_of([repeated(1, dot())]))
  tab.click("Draw")
  tab.set_storage_full(true)
  for y in [100, 200, 300] { draw(tab, [(100, y), (200, y)]) }
  tab.set_storage_full(false)
  remove_stroke(tab, 3)
  before = saved_strokes(tab)
  tab.reload()
  expect saved_strokes(tab) == before and before.size == 3
}

test "with no room at all, a removed stroke stays gone, the earlier ones stay, and she's told" {
  tab = open_sheet_of(takes_of([repeated(3, dot())]))
  tab.set_storage_full(true)
  remove_stroke(tab, 2)
  expect heights(tab) == [50, 62]
  expect tab.count(css(".toast"), showing: "won't outlast a reload") == 1
  tab.reload()
  expect heights(tab) == [50]
}
