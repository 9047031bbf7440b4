import math { tau }
import random
import ./cases { hooked }
import ./generators { Timing, any_arc, any_size, reported_noisily }
import ./helpers { in_steps, line, stroke_of, traced, wave }

fn stepped(step: F64, across: F64, down: F64) -> List<Sample> {
  traced(2000, t => (0.37 + step * (across * t).round(), 0.81 + step * (down * t).round()))
}

test "the step is found at any size, on a slow line or a quick one" {
  step = each(0.25, 0.5, 1.0, 1.234, 2.8, 4.0)
  (across, down) = each((30.0, 3.0), (0.0, -70.0), (730.0, 510.0))
  expect (step_of(stepped(step, across, down)) else 0.0).is_near(step, 0.005)
  expect (sure_step_of(stepped(step, across, down)) else 0.0).is_near(step, 0.005)
}

test "a press and a lift that are off the grid don't hide it" {
  var samples = stepped(1.3, 80.0, 8.0)
  samples[0].at.x -= 41
  samples[samples.size - 1].at.y += 57
  expect (step_of(samples) else 0.0).is_near(1.3, 0.005)
  expect (sure_step_of(samples) else 0.0).is_near(1.3, 0.005)
}

// At this rate the shake has only three heights, but the line's progress isn't in steps of those.
test "a pen's shake isn't steps" {
  expect step_of(traced(2000, t => (150.0 * t, (10.0 * tau * t).sin()), per_second: 60)) is none
}

// A line or an arc at up to 1000 px/s, with a little shake and a little noise.
fn any_pen_line(edit rng: random.Rng, timing: Timing) -> List<Sample> {
  arc = any_arc(edit rng, 60.0, widest: 3000.0)
  (speed, shake, noise) = (any_size(edit rng, 50.0, 1000.0), 2.0 * rng.float(), 0.2 * rng.float())
  reported_noisily(1.0, timing, noise, edit rng, t => arc.at(speed * t, wave(shake, 8.0, t)))
}

fn expect_steps_once_rounded(seed: u32, timing: Timing) {
  var rng = random.new(seed)
  (samples, step) = (any_pen_line(edit rng, timing), any_size(edit rng, 0.5, 4.0))
  rounded = in_steps([[stroke_of(samples)]], step: step)[0][0].samples
  expect sure_step_of(samples) is none
  expect (sure_step_of(rounded) else 0.0).is_near(step, 0.02)
}

test "a line surely moves in steps just when it's been rounded to them" (
  seed: u32,
  timing: Timing,
) {
  expect_steps_once_rounded(seed, timing)
}

test "steps are found in a quick, uneven line whose pace seldom changes by just one" {
  expect_steps_once_rounded(each<u32>(3_733_043_194, 4_021_579_395), :taken_unevenly)
}

test "a hook on an even line isn't a sign of steps" {
  expect sure_step_of(hooked(pixels: each(4..=25))[0].samples) is none
}

expect sure_step_of(line(0, (0, 0), (2, 1), each(0..5))) is none
expect step_of([]) is none
expect step_of(line(0, (0, 0), (2, 1), 50)) is none
