import math { tau }
import ./analysis { Analysis }
import ./helpers { line, recording_of, stroke_of, traced }
import ./outcomes { take_outcomes }
import ./smoothing { windows_ms }

fn shaking(pixels: F64, per_second: F64) -> List<Outcome> {
  samples = traced(2000, t => (100.0 * t, pixels * (per_second * tau * t).sin()))
  take_outcomes(Analysis.of(recording_of([stroke_of(samples)])))
}

test "a steady line needs no smoothing" {
  expect needed_level(shaking(0.1, 8.0)) == 0
  expect needed_level(take_outcomes(Analysis())) == 0
}

// Of a wave at 8 Hz, an average over 80 ms leaves 45%, and one over 100 ms leaves 23%.
test "the smoothing needed is the lightest that steadies the line" {
  expect windows_ms[needed_level(shaking(0.8, 8.0)) else 0] == 100
}

// A window can cancel one rate of shaking, but none cancels both of these.
test "some shaking is too much for any setting" {
  samples =
    traced(2000, t => (200.0 * t, 3.5 * (6.0 * tau * t).sin() + 3.5 * (9.0 * tau * t).sin()))
  expect needed_level(take_outcomes(Analysis.of(recording_of([stroke_of(samples)])))) is none
}

// It still wobbles by 0.44 px at 80 ms. From 100 ms on, its preview is too short to judge.
test "a setting isn't advised just because it leaves nothing to judge" {
  tick = stroke_of(traced(500, t => (22.0 * t, 1.5 * (6.0 * tau * t).sin())))
  steady = stroke_of(line(1000, (0, 50), (1, 0), 100))
  expect needed_level(take_outcomes(Analysis.of(recording_of([tick])))) is none
  expect needed_level(take_outcomes(Analysis.of(recording_of([tick, steady])))) is none
}

// Over 10 ms, each throw becomes a bump of 10 px, and the line is nearly all corners.
test "nor because it turns thrown samples into corners" {
  samples = traced(
    5000,
    t => (100.0 * t, if (200.0 * t).round().floor_mod(20.0) == 9.0 { 20.0 } else { 0.0 }),
  )
  expect windows_ms[
    needed_level(take_outcomes(Analysis.of(recording_of([stroke_of(samples)])))) else 0
  ] == 100
}
