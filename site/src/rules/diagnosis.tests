import math { tau }
import random
import ./analysis { Analysis }
import ./cases { long_line }
import ./findings { findings_in }
import ./generators { Timing, any_arc, any_size, reported, reported_noisily }
import ./helpers { on_circle, pressed, recording_of, stroke_of, traced, wave }
import ./outcomes { take_outcomes }
import ./recording { Sample, Stroke }
import ./roughness { steady_wobble }
import ./wobble { wobbles }

fn clues_in(strokes: List<List<Sample>>) -> List<Clue> {
  clues(
    Reading { whole: Roughness {} },
    findings_in(recording_of(strokes.map(samples => stroke_of(samples)))),
  )
}

fn clues_from(whole: Roughness) -> List<Clue> { clues(Reading { whole }, []) }

test "wobble is put down to the hand, the pen or both" {
  expect clues_from(Roughness { count: 9, wobble: 0.2, jitter: 0.2 }) == []
  expect clues_from(Roughness { count: 9, wobble: 0.5, jitter: 0.0 }) == [Clue.tremor(0.5)]
  expect clues_from(Roughness { count: 9, wobble: 0.5, jitter: 0.45 }) == [Clue.jitter(0.45)]
  expect clues_from(Roughness { count: 9, wobble: 1.0, jitter: 0.7 }).map(clue => clue.suspect())
    == [Suspect.hand, Suspect.pen]
}

test "a dropout is put down to settings only if the pen was hardly touching" {
  expect clues_in([pressed(0, [9, 10, 11, 0, 11, 10, 9])]) == [Clue.light_dropouts(1)]
  expect clues_in([pressed(0, [9, 10, 11, 0, 12, 10, 9])]) == [Clue.firm_dropouts(1)]
}

test "a ceiling below full pressure is told apart" {
  (low, full) = ([20, 30] + List.filled(20, 80), [20, 30] + List.filled(20, 100))
  expect clues_in([pressed(0, low), pressed(500, low)]) == [Clue.low_ceilings(2, 8_000)]
  expect clues_in([pressed(0, full), pressed(500, low)]) == [Clue.ceilings(1)]
}

// All that the page would say of one stroke.
fn diagnose(samples: [Sample]) -> List<Clue> {
  analysis = Analysis.of(recording_of([stroke_of(samples)]))
  clues(take_outcomes(analysis)[0].reading, findings_in(analysis.recording))
}

fn has_tremor(samples: [Sample]) -> Bool { diagnose(samples).any(clue => clue is :tremor(_)) }

// The hand may start and end slowly, and may go round several times.
test "a smooth circle or arc is steady, at any size and speed" (seed: u32, timing: Timing) {
  var rng = random.new(seed)
  for _ in 0..5 {
    radius = any_size(edit rng, 1.0, 400.0)
    turns = any_size(edit rng, 0.2, 3.0)
    seconds = turns * any_size(edit rng, 0.15, 2.0)
    (start, easing) = (rng.float(), 0.6 * rng.float())
    arc = reported(seconds, timing, edit rng, t => {
      share = t / seconds
      on_circle(radius, start + turns * (share - easing * (tau * share).sin() / tau))
    })

    expect diagnose(arc) == []
  }
}

fn any_oval(seed: u32, timing: Timing) -> List<Sample> {
  var rng = random.new(seed)
  (width, flatness) = (any_size(edit rng, 5.0, 200.0), any_size(edit rng, 0.4, 1.0))
  seconds = any_size(edit rng, 0.3, 2.0)
  reported(seconds, timing, edit rng, t => {
    (width * (tau * t / seconds).cos(), flatness * width * (tau * t / seconds).sin())
  })
}

test "a smooth oval is steady" (seed: u32, timing: Timing) {
  expect diagnose(any_oval(seed, timing)) == []
}

// Neither an even parabola nor an arc fits this one.
expect diagnose(any_oval(1_983_027_080, :taken_unevenly)) == []

test "a smooth oval has no hook, wherever it starts and however far it overlaps" (
  seed: u32,
  timing: Timing,
) {
  var rng = random.new(seed)
  for _ in 0..10 {
    (width, flatness) = (any_size(edit rng, 5.0, 200.0), any_size(edit rng, 0.1, 1.0))
    (seconds, start, turns) = (any_size(edit rng, 0.5, 2.0), rng.float(), 1.05 + rng.float())
    oval = reported(seconds * turns, timing, edit rng, t => {
      angle = tau * (start + t / seconds)
      (width * angle.cos(), flatness * width * angle.sin())
    })

    expect findings_in(recording_of([stroke_of(oval)])) == []
  }
}

fn any_meant_wave(seed: u32, timing: Timing) -> List<Sample> {
  var rng = random.new(seed)
  (width, per_second) = if rng.chance(0.5) {
    (any_size(edit rng, 25.0, 100.0), any_size(edit rng, 2.0, 6.0))
  } else {
    (any_size(edit rng, 2.0, 100.0), any_size(edit rng, 1.0, 2.0))
  }

  speed = per_second * any_size(edit rng, 20.0, 300.0)
  reported(3.0 / per_second, timing, edit rng, t => {
    (speed * t, width / 2.0 * (per_second * tau * t).sin())
  })
}

test "a wave that's wide or slow was meant" (seed: u32, timing: Timing) {
  expect not has_tremor(any_meant_wave(seed, timing))
}

// The stamps fit this one only a little better than an even parabola does.
expect not has_tremor(any_meant_wave(2_380_315_811, :taken_unevenly))

test "a shake is found on a curve, as it is on a straight line" (seed: u32, timing: Timing) {
  var rng = random.new(seed)
  (radius, speed) = (any_size(edit rng, 30.0, 3000.0), any_size(edit rng, 30.0, 200.0))
  (pixels, per_second) = (any_size(edit rng, 1.0, 2.0), any_size(edit rng, 7.0, 12.0))
  expect has_tremor(reported(2.0, timing, edit rng, t => {
    on_circle(radius + pixels * (per_second * tau * t).sin(), speed * t / (tau * radius))
  }))
}

// A wave's median height is 0.71 of its peak, and the fit leaves over half of one at these rates.
test "a violent shake on a slow line isn't taken for a meant bend" {
  (pixels, per_second) = (each(4.0, 5.0, 6.0, 8.0), each(6.0, 8.0, 10.0))
  shaken = traced(2000, t => (50.0 * t, pixels * (per_second * tau * t).sin()))
  expect Roughness.of(wobbles(shaken)).tremor() > pixels / 3.0
}

// A line or a wide arc. The hand swings by `shake` pixels each way, 4 to 12 times a second, and
// `noise` is the standard deviation of what the pen adds.
fn ragged(
  edit rng: random.Rng,
  timing: Timing,
  speed: F64,
  seconds: F64,
  shake: F64,
  noise: F64,
) -> List<Sample> {
  arc = any_arc(edit rng, 100.0)
  (per_second, phase) = (any_size(edit rng, 4.0, 12.0), rng.float())
  reported_noisily(seconds, timing, noise, edit rng, t => {
    arc.at(speed * t, wave(shake, per_second, t + phase / per_second))
  })
}

fn wobble_suspects(strokes: [Stroke]) -> List<Suspect> {
  analysis = Analysis.of(recording_of(strokes))
  diagnosis_of(analysis, [], :pen).clues.map(clue => clue.suspect())
}

test "a sound pen is never blamed for a shaky hand" (seed: u32, timing: Timing) {
  var rng = random.new(seed)
  for _ in 0..5 {
    (speed, seconds) = (any_size(edit rng, 20.0, 1500.0), any_size(edit rng, 0.2, 2.0))
    (shake, noise) = (any_size(edit rng, 0.5, 10.0), 0.1 * rng.float())
    samples = ragged(edit rng, timing, speed, seconds, shake, noise)
    expect not wobble_suspects([stroke_of(samples)]).has(:pen)
  }
}

test "a jittery pen is never taken for a tremor" (seed: u32, timing: Timing) {
  var rng = random.new(seed)
  for _ in 0..5 {
    (speed, seconds) = (any_size(edit rng, 20.0, 1500.0), any_size(edit rng, 0.2, 2.0))
    samples = ragged(edit rng, timing, speed, seconds, 0.0, any_size(edit rng, 0.3, 4.0))
    expect not wobble_suspects([stroke_of(samples)]).has(:hand)
  }
}

test "a jittery pen is named whatever the hand does" (seed: u32, timing: Timing) {
  var rng = random.new(seed)
  (speed, noise) = (any_size(edit rng, 80.0, 300.0), any_size(edit rng, 0.7, 1.2))
  samples = ragged(edit rng, timing, speed, 3.0, 3.0 * rng.float(), noise)

  // Sixty reports a second can make jitter of a shake as large as the pen's.
  if samples.size > 300 { expect wobble_suspects([stroke_of(samples)]).has(:pen) }
}

test "a plain fault is named or said to be hidden, however large the other is" (
  seed: u32,
  timing: Timing,
) {
  var rng = random.new(seed)
  (shake, noise) = (any_size(edit rng, 2.0, 8.0), any_size(edit rng, 0.7, 3.0))
  measured = Roughness.of(wobbles(ragged(edit rng, timing, 150.0, 3.0, shake, noise)))
  named = clues_from(measured).map(clue => clue.suspect())

  // Corners aren't judged, and a violent shake of about four a second can be nearly all corners.
  if measured.count < 30 { return }
  for suspect in [Suspect.hand, Suspect.pen] {
    expect named.has(suspect) != may_be_hidden(suspect, Reading { whole: measured })
  }
}

// The fit follows most of so slow a shake, and the noise masks the rest.
test "a slow shake isn't cleared beside a jittery pen" {
  var rng = random.new(1)
  samples = traced(3000, t => (150.0 * t, 2.0 * (4.0 * tau * t).sin() + 0.8 * rng.normal()))
  measured = Roughness.of(wobbles(samples))
  expect measured.shows_tremor() or may_be_hidden(:hand, Reading { whole: measured })
}

test "a long line gets the same verdict for any draw of its noise" (seed: u32) {
  (steady, shaky) =
    (long_line(noise: 0.7, seed: seed), long_line(shake: 3.0, noise: 0.7, seed: seed))
  expect clues_from(Roughness.of(wobbles(steady))) is [:jitter(_)]
  expect clues_from(Roughness.of(wobbles(shaky))) is [:tremor(_), :jitter(_)]
}

test "a quick shake on a device that reports seldom isn't jitter" {
  (pixels, per_second) = (each(3.0, 6.0), each(30, 40, 62))
  speed = each(25.0, 100.0, 600.0, 1000.0)
  shaken = traced(2000, t => (speed * t, pixels * (11.0 * tau * t).sin()), per_second: per_second)
  expect not wobble_suspects([stroke_of(shaken)]).has(:pen)
}

test "many short lines show a tremor that one of them can't" {
  var rng = random.new(1)
  lines = List.filled_by(30, _ => {
    Roughness.of(wobbles(traced(500, t => (150.0 * t, (8.0 * tau * t).sin() + 0.7 * rng.normal()))))
  })

  expect lines.count(line => may_be_hidden(:hand, Reading { whole: line })) > 15
  expect clues_from(Roughness.overall(lines)) is [:tremor(_), :jitter(_)]
}

test "a short burst of noise among clean lines isn't a tremor" {
  var rng = random.new(each(1..=500))
  burst = Roughness.of(wobbles(traced(200, t => (400.0 * t, 2.0 * rng.normal()))))
  expect not Roughness.overall([burst, Roughness { count: 700 }]).shows_tremor()
}

// A line or a wide arc at any slant, as a mouse reports it. It shakes by some steps to each side.
fn any_mouse_line(
  edit rng: random.Rng,
  step: F64,
  timing: Timing,
  speed: F64,
  seconds: F64,
  shake: F64,
) -> List<Sample> {
  (left, top) = (rng.float(), rng.float())
  (slant, per_second) = (tau * rng.float(), any_size(edit rng, 6.0, 12.0))
  bend = if rng.chance(0.5) { 0.0 } else { 1.0 / any_size(edit rng, 50.0, 1000.0) }
  samples = reported(seconds, timing, edit rng, t => {
    (gone, aside) = (speed * t, shake * step * (per_second * tau * t).sin())
    chord = if bend == 0.0 { gone } else { 2.0 * (bend * gone / 2.0).sin() / bend }
    x = chord * (slant + bend * gone / 2.0).cos() - aside * (slant + bend * gone).sin()
    y = chord * (slant + bend * gone / 2.0).sin() + aside * (slant + bend * gone).cos()
    (step * ((x / step + left).round() - left), step * ((y / step + top).round() - top))
  })

  // Some mice only report when they've moved.
  if rng.chance(0.5) { samples } else { samples.chunks_by(it => it.at).map(same => same[0]) }
}

// The paper may show from 250 to 2500 of the screen's pixels wide.
test "steps are never blamed on the hand, and any wobble that they make is jitter" (
  seed: u32,
  timing: Timing,
) {
  var rng = random.new(seed)
  for _ in 0..5 {
    (speed, seconds) = (any_size(edit rng, 10.0, 800.0), any_size(edit rng, 0.3, 3.0))
    step = any_size(edit rng, 0.4, 4.0)
    samples = any_mouse_line(edit rng, step, timing, speed, seconds, 0.0)
    is_ragged = Roughness.of(wobbles(samples)).wobble > steady_wobble
    expect diagnose(samples).map(clue => clue.suspect()) == List.filled(Int(is_ragged), Suspect.pen)
  }
}

// On a smaller paper than these, such a shake can be sharp enough to count as corners.
test "a shake of two steps each way is tremor" (seed: u32, timing: Timing) {
  var rng = random.new(seed)
  (step, speed) = (any_size(edit rng, 0.5, 2.0), any_size(edit rng, 50.0, 200.0))
  expect has_tremor(any_mouse_line(edit rng, step, timing, speed, 2.0, 2.0))
}

// Over half of its samples are at least one step out, and a step is 2.8 px.
test "a shake of two steps each way is tremor on a phone" {
  shaken = traced(2000, t => {
    (2.8 * (55.0 * t).round(), 2.8 * (2.0 * (8.0 * tau * t).sin()).round())
  })

  expect Roughness.of(wobbles(shaken)).tremor() > 2.8
}
