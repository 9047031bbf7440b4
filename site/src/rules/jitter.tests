// A hum, averaged noise and thrown samples are the pen's, and never the hand's.
import random
import ./diagnosis { Suspect, clues }
import ./findings { findings_in }
import ./generators { Hand, Timing, any_hand, any_size }
import ./helpers { level_line, recording_of, stroke_of, wave }
import ./judging { blamed, reading_of }
import ./recording { Sample }

// A pen's fault mustn't pass for a hook either.
fn is_only_the_pen(samples: [Sample]) -> Bool {
  findings = findings_in(recording_of([stroke_of(samples)]))
  clues(reading_of([samples.list()]), findings) is [:jitter(_)]
}

test "a hum of 20 or more a second is the pen's, if each has three reports" (seed: u32) {
  var rng = random.new(seed)
  for reports in [60, 125, 200, 240, 500, 1000] {
    (pixels, speed) = (any_size(edit rng, 0.5, 6.0), any_size(edit rng, 50.0, 400.0))
    (hum, phase) = (any_size(edit rng, 20.0, F64(reports) / 3.0), rng.float())
    samples = level_line(1500, t => wave(pixels, hum, t + phase), speed: speed, per_second: reports)
    expect is_only_the_pen(samples)
  }
}

// A fit takes only some of the samples, and a hum can keep time with those.
test "so is one of any whole number a second" {
  (reports, hum) = (each(240, 500), each(20..=166))
  if 3 * hum > reports { return }
  samples = level_line(1000, t => wave(1.0, F64(hum), t), per_second: reports)
  expect is_only_the_pen(samples)
}

test "so is one on any line, however it's timed" (seed: u32, timing: Timing) {
  var rng = random.new(seed)
  (hand, pixels) = (any_hand(edit rng, timing, 50.0, 300.0), any_size(edit rng, 0.5, 3.0))
  expect is_only_the_pen(hand.draw(3.0, t => wave(pixels, 20.0, t)))
}

test "noise that's been averaged over two reports is the pen's" (seed: u32, timing: Timing) {
  var rng = random.new(seed), before = 0.0
  (hand, pixels) = (any_hand(edit rng, timing, 50.0, 300.0), any_size(edit rng, 0.8, 3.0))
  samples = hand.draw(5.0, _ => pixels * (replace(edit before, rng.normal()) + before) / 2.0)
  expect is_only_the_pen(samples)
}

test "noise at the end of a line is no hook" (seed: u32, timing: Timing) {
  var rng = random.new(seed)
  (hand, pixels) = (any_hand(edit rng, timing, 50.0, 300.0), any_size(edit rng, 2.0, 10.0))
  expect is_only_the_pen(hand.draw_with_burst(4.0, _ => pixels * rng.normal()))
}

test "a shake and a hum together are both named" {
  (shake, hum) = (each(7.0, 12.0), each(20.0, 50.0))
  samples = level_line(3000, t => wave(2.0, shake, t) + wave(1.0, hum, t))
  expect blamed([samples]) == [Suspect.hand, Suspect.pen]
}

// One sample in each run of `every` is thrown, from any place in it, and to one side or to either.
fn with_throws(hand: Hand, pixels: F64, every: Int, edit rng: random.Rng) -> List<Sample> {
  (is_regular, is_one_sided) = (rng.chance(0.5), rng.chance(0.5))
  var count = 0, thrown = 0
  hand.draw(5.0, _ => {
    place = count % every
    if place == 0 and (count == 0 or not is_regular) { thrown = rng.below(every) }
    count += 1
    if place != thrown { 0.0 } else if is_one_sided or rng.chance(0.5) { pixels } else { -pixels }
  })
}

test "a pen is named if it throws one sample in twenty by 3 px or more" (
  seed: u32,
  timing: Timing,
) {
  var rng = random.new(seed)
  hand = any_hand(edit rng, timing, 50.0, 400.0)
  expect is_only_the_pen(with_throws(hand, 3.0, 20, edit rng))
  expect is_only_the_pen(
    with_throws(hand, any_size(edit rng, 3.0, 30.0), 5 + rng.below(16), edit rng)
  )
}

test "thrown samples are never a tremor, however few or slight" (seed: u32, timing: Timing) {
  var rng = random.new(seed)
  (hand, pixels) = (any_hand(edit rng, timing, 50.0, 400.0), any_size(edit rng, 0.5, 30.0))
  expect not blamed([with_throws(hand, pixels, 5 + rng.below(100), edit rng)]).has(:hand)
}
