// What the page says of ragged ink, both on her sheet and from a file.
import math { tau }
import random
import test_tabs { BrowserTab, css, role }
import ../page_helpers { Source, advice, advised, badges, open_from, rows, verdicts }
import ../rules/cases { level_lines }
import ../rules/helpers { Drawn, on_circle, repeated, skipping, stroke_of, traced, wave }

with test_tabs

// Which of tremor and jitter the cards name.
fn named(tab: BrowserTab) -> List<Text> {
  said = tab.texts(css(".verdict strong")).map(it => Text(it.cut(' ').0))
  said.filter(word => word == "Tremor" or word == "Jitter")
}

fn expect_only_tremor(tab: BrowserTab) {
  expect named(tab) == ["Tremor"] and badges(tab) == ["Likely cause", "Nothing found"]
  expect not advice(tab).any(it => it.contains("already steady"))
}

test "a violent shake is a tremor, and is worse than a slighter one" {
  tries = [2.0, 6.0].map(pixels => level_lines(4000, t => wave(pixels, 5.0, t)))
  tab = open_from(each(Source.all), tries)
  expect_only_tremor(tab)
  expect verdicts(tab)[0] == "Worse"
}

test "a straight line doesn't clear the violent ones beside it" {
  lines = level_lines(4000, t => wave(10.0, 8.0, t)) + level_lines(4000, _ => 0.0, count: 4)[3..]
  expect_only_tremor(open_from(each(Source.all), [lines]))
}

fn expect_only_jitter(tab: BrowserTab) {
  expect named(tab) == ["Jitter"] and badges(tab) == ["Nothing found", "Likely cause"]
  expect not advice(tab).any(it => it.contains("already steady"))
}

test "a shake in two fifths of each line is a tremor, and isn't better than a slight one all along" {
  tab = open_from(each(Source.all), [
    level_lines(5000, t => wave(0.5, 8.0, t)),
    level_lines(5000, t => if 1.5 <= t <= 3.5 { wave(3.0, 8.0, t) } else { 0.0 }),
  ])

  expect_only_tremor(tab)
  expect advice(tab)[0].starts_with("130 ms of smoothing") and verdicts(tab)[0] == "Worse"
}

test "noise in two fifths of each line is jitter" {
  var rng = random.new(1)
  lines = level_lines(5000, t => if 1.5 <= t <= 3.5 { 2.0 * rng.normal() } else { 0.0 })
  expect_only_jitter(open_from(each(Source.all), [lines]))
}

test "a hum is jitter" {
  set_time_limit(120s)
  (hum, per_second) = each((50.0, 240), (20.0, 200), (30.0, 200))
  lines = level_lines(5000, t => wave(1.0, hum, t), per_second: per_second)
  expect_only_jitter(open_from(each(Source.all), [lines]))
}

test "so is noise that's been averaged over two reports" {
  var rng = random.new(1), before = rng.normal()
  lines = level_lines(5000, _ => (replace(edit before, rng.normal()) + before) / 2.0)
  expect_only_jitter(open_from(each(Source.all), [lines]))
}

test "twelve times a second is still the hand" {
  lines = level_lines(5000, t => wave(1.0, 12.0, t), per_second: each(200, 240))
  expect_only_tremor(open_from(each(Source.all), [lines]))
}

// With the first of these, a line's last sample is thrown too.
test "every 20th sample thrown 5 px is jitter" {
  set_time_limit(120s)
  first = each(0.0, 19.0)
  lines =
    level_lines(5000, t => if (200.0 * t).round().floor_mod(20.0) == first { 5.0 } else { 0.0 })
  expect_only_jitter(open_from(each(Source.all), [lines]))
}

test "so is a random tenth thrown 3 px to either side" {
  var rng = random.new(1)
  lines = level_lines(5000, _ => [3.0, -3.0].get(rng.below(20)) else 0.0)
  expect_only_jitter(open_from(each(Source.all), [lines]))
}

pub fn expect_too_short(tab: BrowserTab) {
  expect tab.texts(css(".hand p")).last()
    == "Some strokes are too short to measure. Draw a long, slow line to test for tremor."
  expect advice(tab)[0].contains("too short to measure")
    and not advice(tab).any(it => it.contains("stead"))
}

test "a pen that starts to skip doesn't make the hand better" {
  tries = [1.0, 1.5].map(pixels => level_lines(3000, t => wave(pixels, 8.0, t), speed: 200.0))
  tab = open_from(each(Source.all), [tries[0], skipping(tries[1])])
  expect tab.has_text(css(".pen"), "42 dropouts.")
  expect_too_short(tab)
  expect verdicts(tab)[0] == "Can't tell"
  expect rows(tab)[0].ends_with("px Too short Can't tell")
}

test "its straight lines are still steady" {
  tab = open_from(each(Source.all), [skipping(level_lines(3000, _ => 0.0, speed: 200.0))])
  expect tab.texts(css(".hand p")) == ["No hooks, and no tremor to speak of."]
  expect advice(tab)[0].contains("already steady")
}

fn twenty(ms: Int, path: fn(F64) -> (F64, F64)) -> List<Drawn> {
  repeated(20, [stroke_of(traced(ms, path))])
}

test "a shake in short strokes is named, or they're called too short" {
  source = each(Source.all)
  expect_too_short(open_from(source, [
    twenty(250, t => (100.0 + 200.0 * t, 100.0 + wave(1.0, 8.0, t))),
  ]))
  expect_only_tremor(open_from(source, [
    twenty(400, t => (100.0 + 200.0 * t, 100.0 + wave(1.0, 6.0, t))),
  ]))
}

test "short strokes that are straight or smoothly curved are steady" {
  set_time_limit(120s)
  (ms, is_arc) = (each(250, 400), each(false, true))
  lines = twenty(ms, t => if is_arc {
    on_circle(60.0, 200.0 * t / (60.0 * tau))
  } else {
    (200.0 * t, 9.0)
  })

  tab = open_from(each(Source.all), [lines])
  expect tab.texts(css(".hand p")) == ["No hooks, and no tremor to speak of."]
  expect advice(tab)[0].contains("already steady")
}

test "beside strokes that are too short, a setting is the least that's needed, and never steady" {
  short = twenty(150, t => (100.0 + 200.0 * t, 100.0 + wave(1.0, 8.0, t)))
  lines = level_lines(2500, t => wave(1.0, 8.0, t), count: 1)
  tab = open_from(:file, [lines, lines + short])
  expect named(tab) == ["Tremor"]
  expect_too_short(tab)
  expect advice(tab)[0].starts_with("At least 100 ms of smoothing is needed")
  tab.click(role(:tab, "Smoothing"))
  tab.click("Preview")
  expect tab.is_visible("100 ms preview") and tab.count(css(".enough")) == 0
  expect verdicts(tab)[0] == "Can't tell"
  expect advised(tab).map(it => it.starts_with("At least")) == [false, true]
}
