// Any long, slow lines, beside any short strokes.
import random
import ./advice { advice_for, needed_level }
import ./analysis { Analysis }
import ./cases { dashes, flick, level_lines }
import ./comparison { Side }
import ./diagnosis { Clue, Diagnosis, clues, diagnosis_of, may_be_hidden }
import ./generators { any_size }
import ./helpers { Drawn, drawn_by, laid_out, recording_of, repeated, wave, with_noise }
import ./judging { is_short }
import ./outcomes { device_outcomes }
import ./reading { Reading }
import ./recording { Device }
import ./roughness { Roughness }
import ./smoothing { windows_ms }

// A stroke from a steady hand or a shaky one, and from a sound pen or a noisy one.
fn any_stroke(edit rng: random.Rng, ms: Int, speed: F64) -> Drawn {
  shake = if rng.chance(0.7) { any_size(edit rng, 0.2, 3.0) } else { 0.0 }
  noise = if rng.chance(0.3) { any_size(edit rng, 0.1, 2.0) } else { 0.0 }
  (per_second, reports) = (any_size(edit rng, 6.0, 12.0), [60, 200][rng.below(2)])
  lines =
    level_lines(ms, t => wave(shake, per_second, t), count: 1, speed: speed, per_second: reports)
  with_noise(lines, noise, seed: rng.below(1_000_000))[0]
}

// One to three lines, which come to 3.3 s.
fn any_enough(edit rng: random.Rng) -> List<Drawn> {
  count = 1 + rng.below(3)
  List.filled_by(count, _ => any_stroke(edit rng, 3300 / count, any_size(edit rng, 50.0, 150.0)))
}

// Strokes that are too short. They come to over a tenth of the ink beside those lines.
fn any_short(edit rng: random.Rng) -> List<Drawn> {
  dash = any_stroke(edit rng, 100 + rng.below(150), any_size(edit rng, 100.0, 300.0))
  flicks = repeated(1 + rng.below(10), flick())
  flicks + repeated(if is_short(dash[0].samples) { rng.below(20) } else { 0 }, dash)
}

fn analysis_of(lines: [Drawn]) -> Analysis { Analysis.of(recording_of(laid_out(lines))) }

// It's 0 if none is named.
fn named_tremor(found: Diagnosis) -> F64 {
  found.clues.sum(clue => if clue is :tremor(pixels) { pixels } else { 0.0 })
}

fn level_for(analysis: Analysis) -> Int {
  needed_level(device_outcomes(analysis, :pen)) else windows_ms.size
}

test "beside enough lines, short strokes never lower the tremor or the advised setting" (
  seed: u32,
) {
  var rng = random.new(seed)
  lines = any_enough(edit rng)
  (alone, both) = (analysis_of(lines), analysis_of(lines + any_short(edit rng)))
  expect named_tremor(diagnosis_of(both, [], :pen)) >= named_tremor(diagnosis_of(alone, [], :pen))
  expect level_for(both) >= level_for(alone)
}

test "nor does any number of them make anything say too short" (seed: u32) {
  var rng = random.new(seed)
  analysis = analysis_of(any_enough(edit rng) + any_short(edit rng))
  expect Side.of(analysis, [], :pen).figure(:tremor) is :size(_, _) | :may_be_hidden
  expect advice_for(device_outcomes(analysis, :pen))
    is some(:already_steady | :steadied_by(_) | :never_steady)
}

test "beside under 3 s of its own lines they're too short, whatever another device drew" (
  seed: u32,
) {
  var rng = random.new(seed)
  own = any_stroke(edit rng, 1000 + rng.below(2000), any_size(edit rng, 50.0, 150.0))
  device = [Device.mouse, :touch][rng.below(2)]
  others = drawn_by(device, any_enough(edit rng))
  analysis = analysis_of(others + [own] + any_short(edit rng))
  expect Side.of(analysis, [], :pen).figure(:tremor) is :too_short | :nothing_to_measure
  expect advice_for(device_outcomes(analysis, :pen)) is not some(:already_steady | :steadied_by(_))
}

test "a slight shake still needs its smoothing, beside any number of flicks" {
  line = level_lines(4000, t => wave(0.5, 8.0, t), count: 1)
  expect windows_ms[level_for(analysis_of(line + repeated(each(0, 6, 60), flick())))] == 80
}

test "flicks don't clear a hand whose lines are too noisy to tell" {
  line = with_noise(level_lines(4000, _ => 0.0, count: 1), 0.8)
  found = diagnosis_of(analysis_of(line + repeated(60, flick())), [], :pen)
  expect not may_be_hidden(:hand, Reading { whole: found.reading.whole })
  expect may_be_hidden(:hand, found.reading)
}

test "noise in short strokes neither hides the tremor of a longer line, nor adds to it" {
  line = level_lines(4000, t => wave(0.5, 8.0, t), count: 1)
  found = diagnosis_of(analysis_of(line + with_noise(dashes(_ => 0.0), 2.0)), [], :pen)
  expect found.clues == [
    Clue.tremor(named_tremor(diagnosis_of(analysis_of(line), [], :pen))),
    :jitter(found.reading.whole.jitter),
  ]
}

// This jitter is over 60% of the whole wobble, but not of the longer strokes'.
test "jitter is named as before, whatever the longer strokes give" {
  whole = Roughness { count: 900, wobble: 0.22, jitter: 0.18 }
  expect clues(
    Reading { whole, short_strokes: :made_up_for(Roughness { count: 600, wobble: 0.5 }) },
    [],
  ) == [Clue.tremor(0.5), :jitter(0.18)]
}
