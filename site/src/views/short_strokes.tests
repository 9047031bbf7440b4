// What the page says of strokes that are too short, and of the long, slow lines that make up for
// them.
import math { tau }
import test_tabs { BrowserTab, css, role }
import ../page_helpers {
  Source, advice, advised, badges, click_paper, expect_only_tremor, named, open_from, pick, rows,
  verdicts,
}
import ../rules/cases { dashes, flick, level_lines }
import ../rules/helpers {
  Drawn, drawn_by, on_circle, repeated, skipping, stroke_of, traced, wave, with_noise,
}

with test_tabs

fn lines(ms: Int = 5000, count: Size = 3, speed: F64 = 100.0) -> List<Drawn> {
  level_lines(ms, _ => 0.0, count: count, speed: speed)
}

fn shaky_lines() -> List<Drawn> { level_lines(5000, t => wave(1.0, 8.0, t)) }

fn shaky_dashes() -> List<Drawn> { dashes(t => wave(1.0, 8.0, t)) }

fn expect_too_short(tab: BrowserTab) {
  expect tab.texts(css(".hand p")).last()
    == "Some strokes are too short to measure. Draw a long, slow line to test for tremor."
  expect advice(tab)[0].contains("too short to measure")
    and not advice(tab).any(it => it.contains("stead"))
}

fn expect_longer_lines_are_steady(tab: BrowserTab) {
  expect tab.texts(css(".hand p")) == ["No hooks, and no tremor to speak of in your longer lines."]
  expect advice(tab) == ["No smoothing is needed. Your longer lines are already steady."]
}

// The settings that the chart marks as steady.
fn marked(tab: BrowserTab) -> List<Text> {
  tab.click(role(:tab, "Smoothing"))
  tab.texts(css(".enough .setting"))
}

test "a pen that starts to skip doesn't make the hand better" {
  tries = [1.0, 1.5].map(pixels => level_lines(3000, t => wave(pixels, 8.0, t), speed: 200.0))
  tab = open_from(each(Source.all), [tries[0], skipping(tries[1])])
  expect tab.has_text(css(".pen"), "42 dropouts.")
  expect_too_short(tab)
  expect verdicts(tab)[0] == "Can't tell"
  expect rows(tab)[0].ends_with("px Too short Can't tell")
}

test "its straight lines are still steady" {
  tab = open_from(each(Source.all), [skipping(level_lines(3000, _ => 0.0, speed: 200.0))])
  expect tab.texts(css(".hand p")) == ["No hooks, and no tremor to speak of."]
  expect advice(tab)[0].contains("already steady")
}

fn twenty(ms: Int, path: fn(F64) -> (F64, F64)) -> List<Drawn> {
  repeated(20, [stroke_of(traced(ms, path))])
}

test "a shake in short strokes is named, or they're called too short" {
  source = each(Source.all)
  expect_too_short(open_from(source, [
    twenty(250, t => (100.0 + 200.0 * t, 100.0 + wave(1.0, 8.0, t))),
  ]))
  expect_only_tremor(open_from(source, [
    twenty(400, t => (100.0 + 200.0 * t, 100.0 + wave(1.0, 6.0, t))),
  ]))
}

test "short strokes that are straight or smoothly curved are steady" {
  set_time_limit(120s)
  (ms, is_arc) = (each(250, 400), each(false, true))
  lines = twenty(ms, t => if is_arc {
    on_circle(60.0, 200.0 * t / (60.0 * tau))
  } else {
    (200.0 * t, 9.0)
  })

  tab = open_from(each(Source.all), [lines])
  expect tab.texts(css(".hand p")) == ["No hooks, and no tremor to speak of."]
  expect advice(tab)[0].contains("already steady")
}

test "beside strokes that are too short, a setting is the least that's needed, and never steady" {
  short = twenty(150, t => (100.0 + 200.0 * t, 100.0 + wave(1.0, 8.0, t)))
  lines = level_lines(2500, t => wave(1.0, 8.0, t), count: 1)
  tab = open_from(:file, [lines, lines + short])
  expect named(tab) == ["Tremor"]
  expect_too_short(tab)
  expect advice(tab)[0].starts_with("At least 100 ms of smoothing is needed")
  tab.click(role(:tab, "Smoothing"))
  tab.click("Preview")
  expect tab.is_visible("100 ms preview") and tab.count(css(".enough")) == 0
  expect verdicts(tab)[0] == "Can't tell"
  expect advised(tab).map(it => it.starts_with("At least")) == [false, true]
}

test "Compare advises the least that's needed, or nothing, for strokes that are too short" {
  set_time_limit(120s)
  line = level_lines(2500, t => wave(1.0, 8.0, t), count: 1)
  tab = open_from(:file, [shaky_dashes(), line + shaky_dashes()])
  expect advised(tab) == ["Too short to measure", "At least 100 ms, with 41 ms of lag"]
}

test "steady lines are cleared beside a few flicks" {
  set_time_limit(120s)
  (pixels, per_second) = each((100.0, 200), (200.0, 60))
  flicks = repeated(6, flick(pixels: pixels, per_second: per_second))
  tab = open_from(each(Source.all), [level_lines(5000, _ => 0.0, per_second: per_second) + flicks])
  expect_longer_lines_are_steady(tab)
  expect marked(tab).size == 11
}

test "the words are the usual ones without flicks, or with one that's under a tenth of the ink" {
  set_time_limit(120s)
  tab = open_from(each(Source.all), [lines() + repeated(each(0, 1), flick())])
  expect tab.texts(css(".hand p")) == ["No hooks, and no tremor to speak of."]
  expect advice(tab) == ["No smoothing is needed. These lines are already steady."]
}

test "flicks don't lower the tremor of shaky lines, which get their advice outright" {
  set_time_limit(120s)
  tab = open_from(each(Source.all), [shaky_lines() + repeated(6, flick())])
  expect tab.texts(css(".hand p"))
    == ["Tremor of 0.82 px. Draw faster, from the elbow, or add smoothing."]
  expect advice(tab) == ["100 ms of smoothing steadies your longer lines, and adds 46 ms of lag."]
  expect marked(tab).first() == "100"
  expect tab.texts(css(".smoothing dd"))[1] == "0.82 px"
}

test "a shake that went away is better, though both takes have flicks" {
  set_time_limit(120s)
  flicks = repeated(6, flick())
  tab = open_from(each(Source.all), [shaky_lines() + flicks, lines() + flicks])
  expect rows(tab)[0].starts_with("Tremor 0.82 px 0.0") and verdicts(tab)[0] == "Better"
  expect advised(tab) == ["100 ms, with 46 ms of lag", "None needed, so no lag"]
  pick(tab, "Before", "Take 2")
  pick(tab, "After", "Take 1")
  expect rows(tab)[0].ends_with("px 0.82 px Worse")
}

test "a pen that skips in two lines of three leaves the tremor as it was" {
  set_time_limit(120s)
  tab = open_from(each(Source.all), [
    shaky_lines(),
    shaky_lines()[..1] + skipping(shaky_lines()[1..]),
  ])
  expect tab.texts(css(".hand strong, .pen strong")) == ["Tremor of 0.82 px.", "48 dropouts."]
  expect rows(tab)[0] == "Tremor 0.82 px 0.82 px No clear change"
}

test "one line of 4 s is enough, and so are two of 2 s or three of 1 s" {
  set_time_limit(120s)
  (ms, count) = each((4000, 1), (2000, 2), (1000, 3))
  expect_longer_lines_are_steady(open_from(each(Source.all), [
    lines(ms: ms, count: count) + shaky_dashes(),
  ]))
}

test "removing one of two lines makes the strokes too short again, also after a reload" {
  set_time_limit(120s)
  tab = open_from(:sheet, [lines(ms: 2000, count: 2) + shaky_dashes()])
  expect_longer_lines_are_steady(tab)
  click_paper(tab, 200, 100)
  tab.click("Remove")
  tab.click("Remove it")
  expect_too_short(tab)
  tab.reload()
  expect tab.count(css("#ink > g")) == 21
  expect_too_short(tab)
}

test "lines that are too few, too brief, too fast or too slow to measure aren't enough" {
  set_time_limit(120s)
  (ms, count, speed) =
    each((2000, 0, 100.0), (2000, 1, 100.0), (800, 6, 100.0), (1500, 3, 500.0), (4000, 1, 10.0))
  beside = lines(ms: ms, count: count, speed: speed)
  tab = open_from(each(Source.all), [lines(ms: 4000, count: 1), beside + shaky_dashes()])
  expect_too_short(tab)
  expect marked(tab).is_empty() and rows(tab)[0].ends_with("Too short Can't tell")
}

test "a finger's lines don't count for the pen" {
  set_time_limit(120s)
  tab = open_from(each(Source.all), [drawn_by(:touch, lines()) + shaky_dashes()])
  expect tab.texts(css(".hand p")) == [
    "With the pen: Some strokes are too short to measure. Draw a long, slow line to test for tremor.",
  ]
  expect advice(tab) == [
    "With the pen: Some strokes are too short to measure. Draw a long, slow line to see what smoothing it needs.",
    "With the touch screen: No smoothing is needed. These lines are already steady.",
  ]
}

test "nor do one take's lines for the next" {
  set_time_limit(120s)
  expect_too_short(open_from(each(Source.all), [lines(), shaky_dashes()]))
}

test "the hand's one all-clear is just for the longer lines, if either device's is" {
  set_time_limit(120s)
  line = lines(ms: 4000, count: 1)
  tab = open_from(:file, [line + drawn_by(:touch, line + shaky_dashes())])
  expect tab.texts(css(".hand p")) == ["No hooks, and no tremor to speak of in your longer lines."]
  expect advice(tab) == [
    "With the pen: No smoothing is needed. These lines are already steady.",
    "With the touch screen: No smoothing is needed. Your longer lines are already steady.",
  ]
}

test "a shake that shows in short strokes still raises the tremor and the setting" {
  set_time_limit(120s)
  tab = open_from(each(Source.all), [lines(ms: 4000, count: 1) + dashes(t => wave(3.0, 12.0, t))])
  expect badges(tab)[0] == "Likely cause" and tab.has_text(css(".hand"), "Tremor of 1.36 px.")
  expect advice(tab)[0].starts_with("80 ms of smoothing steadies your longer lines")
  expect not tab.screen().contains("too short")
}

test "noise in short strokes is still the pen's, and may still hide a tremor" {
  set_time_limit(120s)
  tab = open_from(each(Source.all), [lines(ms: 4000, count: 1) + with_noise(dashes(_ => 0.0), 2.0)])
  expect badges(tab) == ["Nothing found", "Likely cause"]
  expect tab.texts(css(".pen strong")) == ["Jitter of 1.07 px."]
  expect tab.texts(css(".hand p"))
    == ["The jitter may hide a tremor, as the two can't be told apart in these lines."]
}

test "it's the longer lines that no setting steadies" {
  set_time_limit(120s)
  line = level_lines(4000, t => wave(3.5, 6.0, t) + wave(3.5, 9.0, t), count: 1, speed: 200.0)
  expect advice(open_from(:file, [line + repeated(6, flick())]))
    == ["No setting here steadies your longer lines. Even the best leaves some wobble."]
}

test "a finger's short strokes are named, and keep the chart from marking what steadies the pen's" {
  set_time_limit(120s)
  by_pen = lines(count: 1) + shaky_dashes()
  tab = open_from(:file, [by_pen + drawn_by(:touch, shaky_dashes())])
  expect tab.texts(css(".hand p")) == [
    "With the touch screen: Some strokes are too short to measure. Draw a long, slow line to test for tremor.",
  ]
  expect advice(tab)[0]
    == "With the pen: No smoothing is needed. Your longer lines are already steady."
  expect marked(tab).is_empty() and marked(open_from(:file, [by_pen])).size == 11
}
