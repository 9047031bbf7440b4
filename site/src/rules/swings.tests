import math { tau }
import random
import ./diagnosis { Suspect }
import ./generators { Hand, Timing, any_hand, any_size, reported }
import ./helpers { on_circle, traced, wave }
import ./judging { blamed, reading_of, tremor_change }

test "a shake was meant to run down its middle, and the rest of the line is left as it was" {
  samples = traced(3000, t => (100.0 * t, if 1.0 <= t <= 2.0 { wave(8.0, 5.0, t) } else { 0.0 }))
  line = meant_line(samples)
  expect line.samples[220..380].all(it => it.at.y.abs() < pixel / 2)
  expect line.is_swinging[205..395].all(it => it)
  expect line.samples[..185] == samples[..185] and line.samples[415..] == samples[415..]
  expect not line.is_swinging[..185].has(true) and not line.is_swinging[415..].has(true)
}

test "a curve, a slow or wide wave and a lone bump were all meant" {
  samples = each(
    traced(2000, t => on_circle(30.0, 3.0 * t)),
    traced(2000, t => (100.0 * t, wave(8.0, 4.0, t))),
    traced(2000, t => (100.0 * t, wave(12.5, 6.0, t))),
    traced(2000, t => (100.0 * t, if 1.0 <= t <= 1.125 { wave(8.0, 8.0, t) } else { 0.0 })),
  )
  expect meant_line(samples).samples == samples
}

expect meant_line([]).samples.is_empty()

test "a shake of 2 to 10 px is the hand's, and worse than at half the size, beside a steady line" (
  seed: u32,
  timing: Timing,
) {
  var rng = random.new(seed)
  hand = any_hand(edit rng, timing, 100.0, 300.0)
  (pixels, per_second) = (any_size(edit rng, 2.0, 10.0), any_size(edit rng, 5.0, 12.0))
  steady = hand.draw(2.0, _ => 0.0)
  whole = [hand.draw(2.0, t => wave(pixels, per_second, t)), steady]
  half = [hand.draw(2.0, t => wave(pixels / 2.0, per_second, t)), steady]
  expect blamed(whole) == [Suspect.hand] and tremor_change(half, whole) == :worse
}

test "so is one at each end of that range" {
  hand = Hand { seed: each(0..8), timing: :even, speed: each(100.0, 300.0) }
  (pixels, per_second) = (each(2.0, 10.0), each(5.0, 12.0))
  expect blamed([hand.draw(2.0, t => wave(pixels, per_second, t))]) == [Suspect.hand]
}

test "a violent shake reads in proportion to its size" (seed: u32, timing: Timing) {
  var rng = random.new(seed)
  hand = any_hand(edit rng, timing, 100.0, 300.0)
  (pixels, per_second) = (any_size(edit rng, 4.0, 10.0), any_size(edit rng, 5.0, 12.0))
  readings = [pixels, pixels / 2.0].map(size => {
    reading_of([hand.draw(2.0, t => wave(size, per_second, t))]).whole.tremor()
  })

  expect 1.7 < readings[0] / readings[1] < 2.3
}

// Loops, a wiggle and a zigzag. Each swings as quickly as a shake, and the loops are as narrow.
fn any_meant_swings(seed: u32) -> List<List<Sample>> {
  var rng = random.new(seed)
  (radius, per_second) = (any_size(edit rng, 7.0, 11.0), any_size(edit rng, 4.5, 6.0))
  (advance, width) = (any_size(edit rng, 8.0, 20.0), any_size(edit rng, 25.0, 40.0))
  loops = reported(2.0, :even, edit rng, t => {
    (per_second * advance * t + radius * (tau * per_second * t).cos(), wave(radius, per_second, t))
  })

  wiggle = reported(2.0, :even, edit rng, t => (200.0 * t, wave(width / 2.0, per_second, t)))
  zigzag = reported(2.0, :even, edit rng, t => {
    (200.0 * t, (width + 5.0) * ((2.0 * per_second * t).floor_mod(2.0) - 1.0).abs())
  })

  [loops, wiggle, zigzag]
}

test "a row of small loops, a wide wiggle or a wide zigzag is no tremor" (seed: u32) {
  for samples in any_meant_swings(seed) { expect blamed([samples]).is_empty() }
}

// Only six of this zigzag's samples are judged, and most are at its last corner.
expect blamed(any_meant_swings(6794)[2..]).is_empty()
