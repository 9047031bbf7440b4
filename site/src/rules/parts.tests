// A ragged stretch counts, however steady the rest of the ink is.
import random
import ./advice { needed_level }
import ./analysis { Analysis }
import ./diagnosis { Suspect }
import ./generators { Hand, Timing, any_hand, any_size }
import ./helpers { recording_of, stroke_of, wave }
import ./judging { blamed }
import ./outcomes { take_outcomes }
import ./recording { Sample }

fn needs_smoothing(samples: [Sample]) -> Bool {
  needed_level(take_outcomes(Analysis.of(recording_of([stroke_of(samples)])))) != 0
}

test "a shake in any fifth of a line is the hand's, and needs smoothing" (
  seed: u32,
  timing: Timing,
) {
  var rng = random.new(seed)
  hand = any_hand(edit rng, timing, 50.0, 300.0)
  (pixels, per_second) = (any_size(edit rng, 2.0, 10.0), any_size(edit rng, 5.0, 12.0))
  samples = hand.draw_with_burst(4.0 * rng.float(), t => wave(pixels, per_second, t))
  expect blamed([samples]) == [Suspect.hand] and needs_smoothing(samples)
}

test "noise in any fifth of a line is the pen's, and needs smoothing" (seed: u32, timing: Timing) {
  var rng = random.new(seed)
  (hand, pixels) = (any_hand(edit rng, timing, 50.0, 300.0), any_size(edit rng, 2.0, 10.0))
  samples = hand.draw_with_burst(4.0 * rng.float(), _ => pixels * rng.normal())
  expect blamed([samples]) == [Suspect.pen] and needs_smoothing(samples)
}

// The fit leaves the least of this shake.
test "so is the slightest and slowest shake, wherever it starts" {
  (hand, start) = (Hand { seed: each(0..6), timing: :even, speed: 100.0 }, F64(each(0..=16)) / 4.0)
  expect blamed([hand.draw_with_burst(start, t => wave(2.0, 5.0, t))]) == [Suspect.hand]
}

test "a fifth of the ink counts, however little of the time it took" (seed: u32) {
  var rng = random.new(seed)
  (quick, slow) = (any_hand(edit rng, :even, 300.0, 300.0), any_size(edit rng, 40.0, 100.0))
  shaken = quick.draw(1.0, t => wave(2.0, 5.0, t))
  steady = Hand { ..quick, speed: slow }.draw(1200.0 / slow, _ => 0.0)
  expect blamed([shaken, steady]) == [Suspect.hand]
}
