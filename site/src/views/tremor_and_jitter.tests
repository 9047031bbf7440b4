// How the page tells the hand's tremor from the device's jitter.
import math { tau }
import random
import test_tabs { BrowserTab, css, open_tab, wait }
import ../page_helpers {
  Source, advice, badges, expect_only_jitter, expect_only_tremor, number_in, open_file, open_from,
  open_sheet, open_with, saved_strokes, verdicts,
}
import ../rules/cases { level_lines, long_line }
import ../rules/geometry { Point }
import ../rules/helpers { on_circle, recording_of, stroke_of, traced, wave, write_recording }
import ../rules/recording { Sample, millisecond }

with test_tabs

test "a violent shake is a tremor, and is worse than a slighter one" {
  tries = [2.0, 6.0].map(pixels => level_lines(4000, t => wave(pixels, 5.0, t)))
  tab = open_from(each(Source.all), tries)
  expect_only_tremor(tab)
  expect verdicts(tab)[0] == "Worse"
}

test "a straight line doesn't clear the violent ones beside it" {
  lines = level_lines(4000, t => wave(10.0, 8.0, t)) + level_lines(4000, _ => 0.0, count: 4)[3..]
  expect_only_tremor(open_from(each(Source.all), [lines]))
}

test "a shake in two fifths of each line is a tremor, and isn't better than a slight one all along" {
  tab = open_from(each(Source.all), [
    level_lines(5000, t => wave(0.5, 8.0, t)),
    level_lines(5000, t => if 1.5 <= t <= 3.5 { wave(3.0, 8.0, t) } else { 0.0 }),
  ])

  expect_only_tremor(tab)
  expect advice(tab)[0].starts_with("130 ms of smoothing") and verdicts(tab)[0] == "Worse"
}

test "noise in two fifths of each line is jitter" {
  var rng = random.new(1)
  lines = level_lines(5000, t => if 1.5 <= t <= 3.5 { 2.0 * rng.normal() } else { 0.0 })
  expect_only_jitter(open_from(each(Source.all), [lines]))
}

test "a hum is jitter" {
  set_time_limit(120s)
  (hum, per_second) = each((50.0, 240), (20.0, 200), (30.0, 200))
  lines = level_lines(5000, t => wave(1.0, hum, t), per_second: per_second)
  expect_only_jitter(open_from(each(Source.all), [lines]))
}

test "so is noise that's been averaged over two reports" {
  var rng = random.new(1), before = rng.normal()
  lines = level_lines(5000, _ => (replace(edit before, rng.normal()) + before) / 2.0)
  expect_only_jitter(open_from(each(Source.all), [lines]))
}

test "twelve times a second is still the hand" {
  lines = level_lines(5000, t => wave(1.0, 12.0, t), per_second: each(200, 240))
  expect_only_tremor(open_from(each(Source.all), [lines]))
}

// With the first of these, a line's last sample is thrown too.
test "every 20th sample thrown 5 px is jitter" {
  set_time_limit(120s)
  first = each(0.0, 19.0)
  lines =
    level_lines(5000, t => if (200.0 * t).round().floor_mod(20.0) == first { 5.0 } else { 0.0 })
  expect_only_jitter(open_from(each(Source.all), [lines]))
}

test "so is a random tenth thrown 3 px to either side" {
  var rng = random.new(1)
  lines = level_lines(5000, _ => [3.0, -3.0].get(rng.below(20)) else 0.0)
  expect_only_jitter(open_from(each(Source.all), [lines]))
}

test "a quick, small circle is steady" {
  tab = open_tab("/")
  for radius in [40.0, 30.0, 25.0] {
    for ms in [500, 300, 400, 600] {
      circle = stroke_of(traced(ms, t => on_circle(radius, t * 1000.0 / F64(ms))))
      open_file(tab, "{radius} in {ms}.json", write_recording(recording_of([circle])))
      expect tab.is_visible("{radius} in {ms}.json")
      expect badges(tab) == ["Nothing found", "Nothing found"]
      expect tab.texts(css(".advice strong")) == ["No smoothing is needed."]
    }
  }
}

test "a shake on a circle is tremor" {
  tab = open_with([stroke_of(traced(2000, t => on_circle(40.0 + (8.0 * tau * t).sin(), t / 2.0)))])
  expect badges(tab) == ["Likely cause", "Nothing found"]
  expect tab.texts(css(".hand strong")) == ["Tremor of 0.81 px."]
}

test "a mouse's slow, slanted line is jitter, on the sheet and after Save and Open" {
  set_time_limit(5m)
  tab = open_sheet()
  tab.resize(1280, 800)
  paper = tab.bounding_box(css(".paper"))
  for i in 0..=625 {
    (x, y) = (paper.x + 100.0 + 0.64 * F64(i), paper.y + 100.0 + 0.064 * F64(i))
    tab.point_at(css(".paper"), x.round() - paper.x, y.round() - paper.y)
    if i == 0 { tab.pointer_down() }
    wait(8ms)
  }

  tab.pointer_up()
  said = tab.texts(css(".verdict strong"))
  expect badges(tab) == ["Nothing found", "Likely cause"]
  expect tab.has_text(css(".pen h3"), "Your mouse") and tab.has_text(css(".pen strong"), "Jitter")
  expect open_with(saved_strokes(tab)).texts(css(".verdict strong")) == said
}

fn open_rounded_line(shake: F64) -> BrowserTab {
  samples = traced(5000, t => {
    gone = (1000.0 * t).round() / 10.0
    y = 100.0 + gone / 10.0 + shake * (8.0 * tau * t).sin()
    ((100.0 + gone).round_half_even(), y.round_half_even())
  })

  open_with([stroke_of(samples)])
}

test "a pen's stair-steps are jitter" {
  tab = open_rounded_line(0.0)
  expect badges(tab) == ["Nothing found", "Likely cause"]
  expect tab.texts(css(".pen strong")) == ["Jitter of 0.28 px."]
}

test "a shake that's larger than the steps is tremor" {
  tab = open_rounded_line(1.5)
  expect badges(tab) == ["Likely cause", "Nothing found"]
  expect tab.texts(css(".hand strong")) == ["Tremor of 1.18 px."]
}

test "a jittery pen is named, with a steady hand or beside a shaky one" {
  steady = open_with([stroke_of(long_line(noise: 0.7))])
  expect badges(steady) == ["Nothing found", "Likely cause"]
  expect 0.4 <= number_in(steady, css(".pen strong")) <= 0.55
  for shake in [2.0, 3.0] {
    tab = open_with([stroke_of(long_line(shake: shake, noise: 0.7))])
    expect badges(tab) == ["Likely cause", "Likely cause"]
    expect tab.has_text(css(".hand strong"), "Tremor")
      and tab.has_text(css(".pen strong"), "Jitter")
    expect 0.35 <= number_in(tab, css(".pen strong")) <= 0.6
  }
}

test "a sound pen is cleared beside a shaky hand" {
  for noise in [0.0, 0.1] {
    tab = open_with([stroke_of(long_line(shake: 2.0, noise: noise))])
    expect number_in(tab, css(".hand strong")).is_near(1.68, 0.05)
    expect tab.texts(css(".pen p")) == ["No jitter to speak of, and it keeps contact."]
  }
}

test "a quick shake that's reported every 16 ms may hide jitter, but isn't taken for it" {
  for shake in [3.0, 6.0] {
    samples = List.filled_by(313, i => {
      t = 0.016 * F64(i)
      at = Point.from_pixels(100.0 + 100.0 * t, 250.0 + shake * (11.0 * tau * t).sin())
      Sample { time: 16 * i * millisecond, at, pressure: 4_000 + 2_000 * i / 312 }
    })

    tab = open_with([stroke_of(samples)])
    expect badges(tab) == ["Likely cause", "Nothing found"]
    expect tab.texts(css(".pen p"))
      == ["A shake may hide some jitter, as the two can't be told apart in these lines."]
  }
}

test "slight jitter leaves the hand in the clear" {
  tab = open_with([stroke_of(long_line(noise: 0.45))])
  expect badges(tab) == ["Nothing found", "Likely cause"]
  expect tab.texts(css(".hand p")) == ["No hooks, and no tremor to speak of."]
}

test "heavy jitter doesn't clear the hand, and isn't blamed on it" {
  for shake in [0.0, 1.0] {
    tab = open_with([stroke_of(long_line(shake: shake, noise: 2.0, seed: 2))])
    expect badges(tab) == ["Nothing found", "Likely cause"]
    expect tab.texts(css(".hand p"))
      == ["The jitter may hide a tremor, as the two can't be told apart in these lines."]
  }
}

test "a jittery pen's straight line has no hook" {
  for (noise, seed) in [(0.7, 35), (2.0, 1)] {
    tab = open_with([stroke_of(long_line(noise: noise, seed: seed))])
    expect badges(tab) == ["Nothing found", "Likely cause"] and tab.is_visible("Findings (0)")
  }
}
