import math { tau }
import random
import ./generators { Timing, any_size, reported }
import ./helpers { level_line, on_circle, traced, wave }
import ./recording { millisecond }
import ./wobble { wobbles }

fn slow_ms(samples: [Sample]) -> Int { slow_time_in(samples, wobbles(samples)) / millisecond }

test "a line counts in full if it lasts a second, at up to 300 px/s" {
  (ms, speed, expected) = each(
    (1000, 100.0, 1000),
    (995, 100.0, 0),
    (3000, 300.0, 3000),
    (3000, 301.0, 0),
    (3000, 20.0, 3000),
  )
  (slant, per_second) = (each(0.0, 0.5), each(60, 200, 1000))
  level = level_line(ms, _ => 0.0, speed: speed, per_second: per_second)
  expect slow_ms(level) == expected
  expect slow_ms(traced(ms, t => (speed * t * slant.cos(), speed * t * slant.sin()))) == expected
}

test "its speed is the average, along the line" {
  expect slow_ms(traced(2000, t => on_circle(100.0, 290.0 * t / (100.0 * tau)))) == 2000
  expect slow_ms(traced(2000, t => on_circle(100.0, 310.0 * t / (100.0 * tau)))) == 0
  expect slow_ms(traced(2000, t => (100.0 * t + 400.0 * max(t - 1.5, 0.0), 0.0))) == 2000
  expect slow_ms(traced(2000, t => (100.0 * t + 900.0 * max(t - 1.5, 0.0), 0.0))) == 0
}

test "a shake or noise makes no slow line fast, and no fast line slow" (seed: u32, timing: Timing) {
  var rng = random.new(seed)
  (shake, noise) = (any_size(edit rng, 0.1, 8.0), any_size(edit rng, 0.1, 2.0))
  (speed, per_second) = (any_size(edit rng, 100.0, 250.0), any_size(edit rng, 6.0, 12.0))
  var errors = random.new(seed)
  shaken = reported(2.0, timing, edit rng, t => (speed * t, wave(shake, per_second, t)))
  noisy = reported(2.0, timing, edit rng, t => (speed * t, noise * errors.normal()))
  expect slow_ms(shaken) > 1500 and slow_ms(noisy) > 1500
  expect slow_ms(reported(1.1, timing, edit rng, t => (320.0 * t, wave(shake, per_second, t)))) == 0
}

test "time in which nothing could be measured doesn't count" {
  expect slow_ms(traced(5000, t => (10.0 * t, 0.0))) == 0
  expect slow_ms(traced(5000, _ => (5.0, 5.0))) == 0

  // The pen rests for 4 s, and then draws for one. A mouse reports nothing while it rests.
  resting = traced(5000, t => (100.0 * max(t - 4.0, 0.0), 0.0))
  expect 1000 <= slow_ms(resting) <= 1125
  expect 950 <= slow_ms(resting[..1] + resting[800..]) <= 1000
}
