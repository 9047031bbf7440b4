import math { tau }
import random
import ./generators { Timing, any_size, reported }
import ./geometry { Point }
import ./helpers { line, sample, traced }

// A line to the right that reaches (80, 0) after 100 ms.
fn body() -> List<Sample> { line(0, (0, 0), (4, 0), 21) }

test "a flick at the end is a hook, from its corner to its tip" {
  hook = hook_at_end(body() + line(105, (80, -3), (0, -3), 4)) else panic("it has a hook")
  expect hook == Hook { corner: 20, tip: 24, degrees: 90.0, pixels: 12.0 }
}

test "a line that doubles back has a hook" {
  expect hook_at_end(body() + line(105, (77, 1), (-3, 1), 3)) is some(Hook { corner: 20, .. })
}

expect hook_at_end([]) is none
expect hook_at_end(body()) is none

test "a slight turn, a tiny one, a long one and a slow one aren't hooks" {
  expect hook_at_end(body() + line(105, (83, 3), (3, 3), 4)) is none
  expect hook_at_end(body() + line(105, (80, 1), (0, 1), 3)) is none
  expect hook_at_end(body() + line(105, (80, 5), (0, 5), 6)) is none
  expect hook_at_end(body() + [sample(170, 80, 5), sample(240, 80, 10)]) is none
}

test "a circle of any size has no hook" {
  radius = each(3..80)
  circle = List.filled_by(60 + 3 * radius, i => {
    angle = 2.0 * F64(i) / F64(radius)
    at = Point.from_pixels(F64(radius) * angle.cos(), F64(radius) * angle.sin())
    Sample { time: 5 * i * millisecond, at, pressure: 5_000 }
  })

  expect hook_at_end(circle) is none
}

test "a line in whole steps has to turn for three of them" {
  expect hook_at_end(body() + line(105, (80, 4), (0, 4), 2)) is none
  expect hook_at_end(body() + line(105, (80, 4), (0, 4), 3)) is some(Hook { corner: 20, .. })
}

test "an oval that's closed a little past its start has no hook" {
  oval = traced(660, t => (50.0 * (tau * t / 0.6).cos(), 20.0 * (tau * t / 0.6).sin()))
  expect hook_at_end(oval) is none
}

test "a flick off a closed loop is a hook, and so is one straight back along the line" {
  circle = traced(1000, t => (100.0 * (tau * t).cos(), 100.0 * (tau * t).sin()))
  expect hook_at_end(circle + line(1005, (102, 0), (2, 0), 3)) is some(Hook { corner: 200, .. })
  expect hook_at_end(body() + line(105, (76, 0), (-4, 0), 6)) is some(Hook { corner: 20, .. })
}

test "a hook starts where the line turns, whatever its angle and its length" {
  (degrees, count) = (each(60.0, 90.0, 135.0, 170.0, 180.0, 225.0, 300.0), each(3..=12))
  (x, y) = (2.0 * degrees.to_radians().cos(), 2.0 * degrees.to_radians().sin())
  flick = List.filled_by(count, i => Sample {
    time: (105 + 5 * i) * millisecond,
    at: Point.from_pixels(80.0 + x * F64(i + 1), y * F64(i + 1)),
    pressure: 5_000,
  })

  hook = hook_at_end(traced(100, t => (80.0 - 730.0 * (0.1 - t), 0.0)) + flick)
    else panic("it has a hook")
  expect hook.corner == 20 and hook.pixels.is_near(2.0 * F64(count), 0.02)
}

// The noise may be in x, in y or in both.
fn any_noisy_line(seed: u32, timing: Timing) -> List<Sample> {
  var rng = random.new(seed), sensor = random.new(Int(seed) + 1)
  (noise, speed) = (any_size(edit rng, 0.3, 3.0), any_size(edit rng, 30.0, 800.0))
  (slant, (in_x, in_y)) = (tau * rng.float(), [(1.0, 0.0), (0.0, 1.0), (1.0, 1.0)][rng.below(3)])
  reported(2.0, timing, edit rng, t => {
    (x, y) = (speed * t * slant.cos(), speed * t * slant.sin())
    (x + in_x * noise * sensor.normal(), y + in_y * noise * sensor.normal())
  })
}

test "no noise makes a hook of a straight line" (seed: u32, timing: Timing) {
  expect hook_at_end(any_noisy_line(seed, timing)) is none
}

// Noise tilts this one's heading by 50°, so that its last 23 px seem to turn.
expect hook_at_end(any_noisy_line(3_766_660_074, :taken_unevenly)) is none

test "noise that's larger than a device's steps makes no hook" {
  var rng = random.new(each(1..=100))
  noisy = traced(2000, t => ((100.0 * t).round(), (2.0 * rng.normal()).round()))
  expect step_of(noisy) is not none and hook_at_end(noisy) is none
}

test "steps alone never ask more than three of a hook" {
  per_sample = F64(each(10..40)) / 10.0
  stairs = traced(500, t => ((200.0 * per_sample * (t - 0.5)).round(), 0.0))
  expect hook_at_end(stairs + line(505, (0, 1), (0, 1), 5)) is not none
}

test "a flick is a hook, however the line is timed and with a little noise" (
  seed: u32,
  timing: Timing,
) {
  var rng = random.new(seed), sensor = random.new(Int(seed) + 1)
  (noise, speed) = (0.4 * rng.float(), any_size(edit rng, 100.0, 800.0))
  flicked = reported(1.08, timing, edit rng, t => {
    (x, y) = (speed * min(t, 1.0), 200.0 * max(t - 1.0, 0.0))
    (x + noise * sensor.normal(), y + noise * sensor.normal())
  })

  expect hook_at_end(flicked) is not none
}
