import random
import ./cases { flick }
import ./generators { Timing, any_hand, any_size }
import ./helpers { on_circle, traced, wave }
import ./judging { is_short, side_of, tremor_change }

test "a flick of 200 px is too short if under 150 px of it can be judged" {
  expect is_short(flick(pixels: 200.0, per_second: 60)[0].samples)
  expect not is_short(flick(pixels: 200.0)[0].samples)
}

test "a stroke that lasts 0.75 s never is, even if none of it can be judged" {
  expect is_short(traced(745, t => (10.0 * t, 0.0)))
  expect not is_short(traced(750, t => (10.0 * t, 0.0)))
}

test "a shake is never cleared for being in short strokes, nor better than one of half its size" (
  seed: u32,
  timing: Timing,
) {
  var rng = random.new(seed)
  for _ in 0..3 {
    (hand, seconds) = (any_hand(edit rng, timing, 100.0, 200.0), any_size(edit rng, 0.04, 1.0))
    (pixels, per_second) = (any_size(edit rng, 1.0, 10.0), any_size(edit rng, 6.0, 12.0))
    short = List.filled_by(4, _ => {
      start = rng.float()
      hand.draw(seconds, t => wave(pixels, per_second, start + t))
    })

    // A figure that isn't named is an all-clear. A line of 3 s can get one that's just for itself.
    expect side_of(short).figure(:tremor) is not :size(_, false)
    beside = side_of(short + [hand.draw(8.0 * seconds, _ => 0.0)])
    expect beside.figure(:tremor) is not :size(_, false)
      or (8.0 * seconds > 2.99 and beside.diagnosis.reading.is_of_longer_lines())

    long = hand.draw(2.0, t => wave(pixels / 2.0, per_second, t))
    expect tremor_change([long], short) is :worse | :unknown
  }
}

test "smooth strokes of a sixth of a second or more are still cleared" (seed: u32, timing: Timing) {
  var rng = random.new(seed)
  hand = any_hand(edit rng, timing, 100.0, 400.0)
  strokes = [hand.draw(any_size(edit rng, 0.16, 1.0), _ => 0.0)]
  expect side_of(strokes).figure(:tremor) is :size(_, false)
}

test "small loops and taps don't keep a steady line from being cleared" {
  (radius, ms) = (each(0.1, 8.0, 15.0, 22.0), each(200, 500))
  marks = List.filled(20, traced(ms, t => on_circle(radius, t * 1000.0 / F64(ms))))
  steady = traced(5000, t => (100.0 * t, 0.0))
  expect side_of(marks + [steady]).figure(:tremor) is :size(_, false)
}
