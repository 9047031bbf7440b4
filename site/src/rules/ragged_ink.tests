// Each kind of ragged ink, from any pen, gets the right blame and is never called steady.
import math { tau }
import random
import ./advice { needed_level }
import ./analysis { Analysis }
import ./baseline { Baseline }
import ./comparison { Change, Side, change_in }
import ./diagnosis { Diagnosis, Suspect, clues }
import ./findings { findings_in }
import ./generators { Hand, Timing, any_hand, any_size, reported }
import ./helpers { level_line, on_circle, recording_of, stroke_of, traced, wave }
import ./outcomes { take_outcomes }
import ./reading { Reading }
import ./recording { Sample }
import ./wobble { wobbles }

fn reading_of(strokes: [List<Sample>]) -> Reading {
  drawn = strokes.map(samples => Baseline.of(samples, wobbles(samples)))
  Reading.of(drawn, drawn.map(it => it.roughness))
}

fn blamed(strokes: [List<Sample>]) -> List<Suspect> {
  clues(reading_of(strokes), []).map(clue => clue.suspect())
}

fn side_of(strokes: [List<Sample>]) -> Side {
  reading = reading_of(strokes)
  diagnosis = Diagnosis { device: :pen, reading, clues: clues(reading, []), lines: [] }
  Side { diagnosis, has_pressure: false, step: none }
}

fn tremor_change(before: [List<Sample>], after: [List<Sample>]) -> Change {
  change_in(:tremor, side_of(before), side_of(after))
}

test "a shake of 2 to 10 px is the hand's, and worse than at half the size, beside a steady line" (
  seed: u32,
  timing: Timing,
) {
  var rng = random.new(seed)
  hand = any_hand(edit rng, timing, 100.0, 300.0)
  (pixels, per_second) = (any_size(edit rng, 2.0, 10.0), any_size(edit rng, 5.0, 12.0))
  steady = hand.draw(2.0, _ => 0.0)
  whole = [hand.draw(2.0, t => wave(pixels, per_second, t)), steady]
  half = [hand.draw(2.0, t => wave(pixels / 2.0, per_second, t)), steady]
  expect blamed(whole) == [Suspect.hand] and tremor_change(half, whole) == :worse
}

test "so is one at each end of that range" {
  hand = Hand { seed: each(0..8), timing: :even, speed: each(100.0, 300.0) }
  (pixels, per_second) = (each(2.0, 10.0), each(5.0, 12.0))
  expect blamed([hand.draw(2.0, t => wave(pixels, per_second, t))]) == [Suspect.hand]
}

test "a violent shake reads in proportion to its size" (seed: u32, timing: Timing) {
  var rng = random.new(seed)
  hand = any_hand(edit rng, timing, 100.0, 300.0)
  (pixels, per_second) = (any_size(edit rng, 4.0, 10.0), any_size(edit rng, 5.0, 12.0))
  readings = [pixels, pixels / 2.0].map(size => {
    reading_of([hand.draw(2.0, t => wave(size, per_second, t))]).whole.tremor()
  })

  expect 1.7 < readings[0] / readings[1] < 2.3
}

// Loops, a wiggle and a zigzag. Each swings as quickly as a shake, and the loops are as narrow.
fn any_meant_swings(seed: u32) -> List<List<Sample>> {
  var rng = random.new(seed)
  (radius, per_second) = (any_size(edit rng, 7.0, 11.0), any_size(edit rng, 4.5, 6.0))
  (advance, width) = (any_size(edit rng, 8.0, 20.0), any_size(edit rng, 25.0, 40.0))
  loops = reported(2.0, :even, edit rng, t => {
    (per_second * advance * t + radius * (tau * per_second * t).cos(), wave(radius, per_second, t))
  })

  wiggle = reported(2.0, :even, edit rng, t => (200.0 * t, wave(width / 2.0, per_second, t)))
  zigzag = reported(2.0, :even, edit rng, t => {
    (200.0 * t, (width + 5.0) * ((2.0 * per_second * t).floor_mod(2.0) - 1.0).abs())
  })

  [loops, wiggle, zigzag]
}

test "a row of small loops, a wide wiggle or a wide zigzag is no tremor" (seed: u32) {
  for samples in any_meant_swings(seed) { expect blamed([samples]).is_empty() }
}

// Only six of this zigzag's samples are judged, and most are at its last corner.
expect blamed(any_meant_swings(6794)[2..]).is_empty()

fn needs_smoothing(samples: [Sample]) -> Bool {
  needed_level(take_outcomes(Analysis.of(recording_of([stroke_of(samples)])))) != 0
}

test "a shake in any fifth of a line is the hand's, and needs smoothing" (
  seed: u32,
  timing: Timing,
) {
  var rng = random.new(seed)
  hand = any_hand(edit rng, timing, 50.0, 300.0)
  (pixels, per_second) = (any_size(edit rng, 2.0, 10.0), any_size(edit rng, 5.0, 12.0))
  samples = hand.draw_with_burst(4.0 * rng.float(), t => wave(pixels, per_second, t))
  expect blamed([samples]) == [Suspect.hand] and needs_smoothing(samples)
}

test "noise in any fifth of a line is the pen's, and needs smoothing" (seed: u32, timing: Timing) {
  var rng = random.new(seed)
  (hand, pixels) = (any_hand(edit rng, timing, 50.0, 300.0), any_size(edit rng, 2.0, 10.0))
  samples = hand.draw_with_burst(4.0 * rng.float(), _ => pixels * rng.normal())
  expect blamed([samples]) == [Suspect.pen] and needs_smoothing(samples)
}

// The fit leaves the least of this shake.
test "so is the slightest and slowest shake, wherever it starts" {
  (hand, start) = (Hand { seed: each(0..6), timing: :even, speed: 100.0 }, F64(each(0..=16)) / 4.0)
  expect blamed([hand.draw_with_burst(start, t => wave(2.0, 5.0, t))]) == [Suspect.hand]
}

test "a fifth of the ink counts, however little of the time it took" (seed: u32) {
  var rng = random.new(seed)
  (quick, slow) = (any_hand(edit rng, :even, 300.0, 300.0), any_size(edit rng, 40.0, 100.0))
  shaken = quick.draw(1.0, t => wave(2.0, 5.0, t))
  steady = Hand { ..quick, speed: slow }.draw(1200.0 / slow, _ => 0.0)
  expect blamed([shaken, steady]) == [Suspect.hand]
}

// A pen's fault mustn't pass for a hook either.
fn is_only_the_pen(samples: [Sample]) -> Bool {
  findings = findings_in(recording_of([stroke_of(samples)]))
  clues(reading_of([samples.list()]), findings) is [:jitter(_)]
}

test "a hum of 20 or more a second is the pen's, if each has three reports" (seed: u32) {
  var rng = random.new(seed)
  for reports in [60, 125, 200, 240, 500, 1000] {
    (pixels, speed) = (any_size(edit rng, 0.5, 6.0), any_size(edit rng, 50.0, 400.0))
    (hum, phase) = (any_size(edit rng, 20.0, F64(reports) / 3.0), rng.float())
    samples = level_line(1500, t => wave(pixels, hum, t + phase), speed: speed, per_second: reports)
    expect is_only_the_pen(samples)
  }
}

// A fit takes only some of the samples, and a hum can keep time with those.
test "so is one of any whole number a second" {
  (reports, hum) = (each(240, 500), each(20..=166))
  if 3 * hum > reports { return }
  samples = level_line(1000, t => wave(1.0, F64(hum), t), per_second: reports)
  expect is_only_the_pen(samples)
}

test "so is one on any line, however it's timed" (seed: u32, timing: Timing) {
  var rng = random.new(seed)
  (hand, pixels) = (any_hand(edit rng, timing, 50.0, 300.0), any_size(edit rng, 0.5, 3.0))
  expect is_only_the_pen(hand.draw(3.0, t => wave(pixels, 20.0, t)))
}

test "noise that's been averaged over two reports is the pen's" (seed: u32, timing: Timing) {
  var rng = random.new(seed), before = 0.0
  (hand, pixels) = (any_hand(edit rng, timing, 50.0, 300.0), any_size(edit rng, 0.8, 3.0))
  samples = hand.draw(5.0, _ => pixels * (replace(edit before, rng.normal()) + before) / 2.0)
  expect is_only_the_pen(samples)
}

test "noise at the end of a line is no hook" (seed: u32, timing: Timing) {
  var rng = random.new(seed)
  (hand, pixels) = (any_hand(edit rng, timing, 50.0, 300.0), any_size(edit rng, 2.0, 10.0))
  expect is_only_the_pen(hand.draw_with_burst(4.0, _ => pixels * rng.normal()))
}

test "a shake and a hum together are both named" {
  (shake, hum) = (each(7.0, 12.0), each(20.0, 50.0))
  samples = level_line(3000, t => wave(2.0, shake, t) + wave(1.0, hum, t))
  expect blamed([samples]) == [Suspect.hand, Suspect.pen]
}

// One sample in each run of `every` is thrown, from any place in it, and to one side or to either.
fn with_throws(hand: Hand, pixels: F64, every: Int, edit rng: random.Rng) -> List<Sample> {
  (is_regular, is_one_sided) = (rng.chance(0.5), rng.chance(0.5))
  var count = 0, thrown = 0
  hand.draw(5.0, _ => {
    place = count % every
    if place == 0 and (count == 0 or not is_regular) { thrown = rng.below(every) }
    count += 1
    if place != thrown { 0.0 } else if is_one_sided or rng.chance(0.5) { pixels } else { -pixels }
  })
}

test "a pen is named if it throws one sample in twenty by 3 px or more" (
  seed: u32,
  timing: Timing,
) {
  var rng = random.new(seed)
  hand = any_hand(edit rng, timing, 50.0, 400.0)
  expect is_only_the_pen(with_throws(hand, 3.0, 20, edit rng))
  expect is_only_the_pen(
    with_throws(hand, any_size(edit rng, 3.0, 30.0), 5 + rng.below(16), edit rng)
  )
}

test "thrown samples are never a tremor, however few or slight" (seed: u32, timing: Timing) {
  var rng = random.new(seed)
  (hand, pixels) = (any_hand(edit rng, timing, 50.0, 400.0), any_size(edit rng, 0.5, 30.0))
  expect not blamed([with_throws(hand, pixels, 5 + rng.below(100), edit rng)]).has(:hand)
}

test "a shake is never cleared for being in short strokes, nor better than one of half its size" (
  seed: u32,
  timing: Timing,
) {
  var rng = random.new(seed)
  for _ in 0..3 {
    (hand, seconds) = (any_hand(edit rng, timing, 100.0, 200.0), any_size(edit rng, 0.04, 1.0))
    (pixels, per_second) = (any_size(edit rng, 1.0, 10.0), any_size(edit rng, 6.0, 12.0))
    short = List.filled_by(4, _ => {
      start = rng.float()
      hand.draw(seconds, t => wave(pixels, per_second, start + t))
    })

    // A figure that isn't named is an all-clear. A line of 3 s can get one that's just for itself.
    expect side_of(short).figure(:tremor) is not :size(_, false)
    beside = side_of(short + [hand.draw(8.0 * seconds, _ => 0.0)])
    expect beside.figure(:tremor) is not :size(_, false)
      or (8.0 * seconds > 2.99 and beside.diagnosis.reading.is_of_longer_lines())

    long = hand.draw(2.0, t => wave(pixels / 2.0, per_second, t))
    expect tremor_change([long], short) is :worse | :unknown
  }
}

test "smooth strokes of a sixth of a second or more are still cleared" (seed: u32, timing: Timing) {
  var rng = random.new(seed)
  hand = any_hand(edit rng, timing, 100.0, 400.0)
  strokes = [hand.draw(any_size(edit rng, 0.16, 1.0), _ => 0.0)]
  expect side_of(strokes).figure(:tremor) is :size(_, false)
}

test "small loops and taps don't keep a steady line from being cleared" {
  (radius, ms) = (each(0.1, 8.0, 15.0, 22.0), each(200, 500))
  marks = List.filled(20, traced(ms, t => on_circle(radius, t * 1000.0 / F64(ms))))
  steady = traced(5000, t => (100.0 * t, 0.0))
  expect side_of(marks + [steady]).figure(:tremor) is :size(_, false)
}
