import math { tau }
import random
import ./helpers { line, sample, traced }
import ./roughness { Roughness }

fn roughness(samples: [Sample]) -> Roughness { Roughness.of(wobbles(samples)) }

test "a straight line has no wobble, however its speed changes" {
  measured = roughness(traced(2000, t => (100.0 * t + 3.0 * (40.0 * t).sin(), 50.0)))
  expect measured.count > 300 and measured.wobble == 0.0
}

test "a smooth curve has next to none" {
  measured = roughness(traced(2000, t => (60.0 * (3.0 * t).cos(), 60.0 * (3.0 * t).sin())))
  expect measured.count > 300 and measured.wobble < 0.02
}

test "a corner isn't wobble" {
  measured = wobbles(line(0, (0, 0), (1, 0), 100) + line(500, (100, 0), (0, 1), 100))
  expect measured[100] is none and measured[50] is not none
  expect measured.all(wobble => (wobble?.sideways else 0.0) == 0.0)
}

test "a sample that's out of line is measured, and on the side where it lies" {
  var samples = line(0, (0, 0), (1, 0), 101)
  samples[50] = sample(250, 50, 2)
  expect (wobbles(samples)[50]?.strayed() else 0.0).is_near(2.0, 0.01)
}

// A wave's median height is 0.71 of its peak, and the fit exaggerates this one by about a sixth.
test "a shaking hand is tremor and not jitter, at any rate of samples" {
  shaken = traced(2000, t => (150.0 * t, (8.0 * tau * t).sin()), per_second: each(60, 200, 1000))
  expect 0.65 < roughness(shaken).tremor() < 0.95 and roughness(shaken).jitter < 0.06
}

// The median size of normal noise is 0.67 of its standard deviation. One stroke's median strays by
// about 0.03 px, so this takes ten.
test "a noisy sensor is jitter and not tremor" {
  var rng = random.new(each(1..6))
  strokes = List.filled_by(10, _ => roughness(traced(2000, t => (150.0 * t, 0.6 * rng.normal()))))
  noisy = Roughness.overall(strokes)
  expect noisy.jitter.is_near(0.4, 0.06) and noisy.tremor() < 0.15
}

expect roughness(line(0, (5, 5), (0, 0), 50)).count == 0
