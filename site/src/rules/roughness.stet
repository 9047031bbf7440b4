// How much some ink wobbles in all, and how much of that is the device's jitter.
import ./noise { Noise }
import ./quickness { noise_behind }
import ./recording { Sample, millisecond, second }
import ./statistics { median }
import ./wobble { Wobble, is_loop, wobbles }

// No stamps are exact, so at any rate of samples this share of a tremor may read as jitter.
const mistimed_share = 1.0 / 15.0

// Noise that isn't bell-shaped can read as a tremor of this share of its jitter.
const shapeless_share = 0.75

// By chance, noise can read as a tremor as large as its jitter in this many samples, and twice as
// large in a quarter as many.
const chance_count = 400.0

// A corner at the very end of a stroke can't be seen. If all the rest is corners too, the few
// samples that are left say nothing of the line.
const fewest_judged = 10

// A stroke is read in parts of about this long, so that a ragged stretch isn't outvoted by the
// rest.
const part_time = 500.0 * F64(millisecond)

// This holds half of a shake that comes six times a second, and so all of its heights.
const half_a_shake = 80.0 * F64(millisecond)

// A shake has time to be seen swinging in a stroke that lasts this long. One that goes this many
// pixels in less time is fast, and not short.
const long_stroke_time = 750 * millisecond
const long_stroke_length = 150.0

// Up to this share of a shake can read as quick, or the larger one where fits were cut short.
const quick_share_of_shake = 0.25
const quick_share_in_short_fits = 0.45

// A hand's shake crosses its course up to 24 times a second, and a hum 40 times or more.
const most_crossings_a_second = 30.0

// The median size of normal noise, as a share of its root mean square.
const median_share = 0.6745

// How ragged some ink is. `count` is how many of its samples could be judged, and `jitter` is their
// typical noise. `doubtful_jitter` is the part of that which the hand's motion could have made,
// and `chance_tremor` is the most tremor that the jitter could have made by chance. `length` is
// how many pixels of line were judged, and `short_length` how many are in strokes that are too
// short to measure.
pub data Roughness {
  count: Int = 0,
  wobble: F64 = 0.0,
  jitter: F64 = 0.0,
  doubtful_jitter: F64 = 0.0,
  chance_tremor: F64 = 0.0,
  length: F64 = 0.0,
  short_length: F64 = 0.0,
}

// A brief stroke is too short unless it has room to show a shake, or is too smooth to have one.
// What it does show still counts.
pub fn Roughness.of_stroke(samples: [Sample]) -> Roughness {
  measured = wobbles(samples)
  roughness = Roughness.of(measured)
  duration = samples[samples.size - 1].time - samples[0].time
  if duration >= long_stroke_time or roughness.length >= long_stroke_length { return roughness }
  judged = measured.filter_map(it => it)
  full = judged.filter(it => it.fit is :whole | :fast)

  // With too few swings to be seen as a shake, a violent one passes for bends.
  has_room = full.sum(it => it.interval) >= half_a_shake
    and full.size > 2 * judged.count(it => it.fit == :bent)

  // A small loop isn't judged however long it takes.
  if has_room or judged.any(it => it.rules_out_shake) or is_loop(samples) { return roughness }

  var length = 0.0
  for sample in samples { length = max(length, samples[0].at.to(sample.at).pixels()) }
  Roughness { ..roughness, short_length: length }
}

pub fn Roughness.of(measured: [Wobble?]) -> Roughness {
  judged = measured.filter_map(it => it)
  if judged.size < fewest_judged and 10 * judged.size <= measured.size { return Roughness {} }
  parts = parts_of(judged.filter(it => it.is_swinging))
    + parts_of(judged.filter(it => not it.is_swinging))
  whole = Roughness.overall(parts)
  thrown = thrown_jitter(judged)
  jitter = whole.jitter.hypot(thrown)

  // The more samples share in the jitter, the less is left to chance.
  sharing = parts.filter(part => part.jitter >= whole.jitter / 2.0).sum(part => part.count)
  Roughness {
    ..whole,
    wobble: whole.wobble.hypot(thrown),
    jitter,
    chance_tremor: jitter * (chance_count / F64(sharing)).sqrt(),
  }
}

// Thrown samples are too few for a median, so they count as noise of the same mean square would.
// Once they're rarer than one in twenty, they count in proportion, so that a stray one is nothing.
fn thrown_jitter(judged: [Wobble]) -> F64 {
  count = F64(judged.size)
  (mean, mean_square) =
    (judged.sum(it => it.thrown.abs()) / count, judged.sum(it => it.thrown.powi(2)) / count)
  median_share * min(mean_square.sqrt(), 20.0.sqrt() * mean)
}

fn parts_of(judged: [Wobble]) -> List<Roughness> {
  if judged.is_empty() { return [] }
  count = (judged.sum(it => it.interval) / part_time).round().to_int_clamped(1, judged.size)
  List.filled_by(
    count,
    i => typical(judged[judged.size * i / count..judged.size * (i + 1) / count]),
  )
}

// It takes medians, so that a slight bend here and there doesn't count against a clean line.
fn typical(judged: [Wobble]) -> Roughness {
  // A cramped fit hides a shake, so it only counts where there's little else.
  roomy = judged.filter(it => it.fit != :cramped)
  telling = if roomy.sum(it => it.interval) >= half_a_shake { roomy[..] } else { judged }
  wobble = median(telling, it => it.sideways.abs())
  noise = Noise.typical(judged.map(it => it.noise))

  // A slow line's steps come as slowly as a shake, but they're the device's all the same.
  is_steps = 2 * judged.count(it => it.could_be_steps) >= judged.size
  jitter = if is_steps { max(noise.even, wobble) } else { noise.even }

  could_be_shake = noise.least() <= mistimed_share * rest_of(wobble, jitter)
    or 2 * judged.count(it => noise.least() <= it.shaken_noise) >= judged.size
  sure_jitter = if is_steps { jitter } else if could_be_shake { 0.0 } else { noise.least() }
  hum = hum_in(telling, wobble)
  Roughness {
    count: judged.size,
    wobble: max(wobble, hum.wobble),
    jitter: max(jitter, hum.jitter),
    doubtful_jitter: rest_of(max(jitter, hum.jitter), max(sure_jitter, hum.sure_jitter())),
    length: judged.sum(it => it.length),
  }
}

// A second reading, for jitter that's too quick for a hand but changes little from one sample to
// the next. It's all zeros if a shake could be as quick.
fn hum_in(judged: [Wobble], wobble: F64) -> Roughness {
  are_whole = 4 * judged.count(it => it.fit == :whole) >= 3 * judged.size
  by_shake = if are_whole { quick_share_of_shake } else { quick_share_in_short_fits }
  if 2 * judged.count(it => it.quick.abs() > by_shake * wobble) < judged.size {
    return Roughness {}
  }

  quick = median(judged, it => it.quick.abs())

  // The median of two waves together is less than their own medians would suggest.
  both = max(wobble, quick.hypot(median(judged, it => (it.sideways - it.quick).abs())))
  time = judged.sum(it => it.interval)
  jitter = min(noise_behind(quick, time / F64(judged.size)), both)

  // Short fits chop a shake up, but don't make it change sides more often. Three swings are allowed
  // for the two ends and for chance.
  clear = judged.filter(it => it.sideways.abs() >= wobble / 2.0)
  swings = clear.chunks_by(it => it.sideways > 0.0).size
  is_sure = are_whole or F64(swings - 3) >= most_crossings_a_second * time / F64(second)
  Roughness { wobble: both, jitter, doubtful_jitter: if is_sure { 0.0 } else { jitter } }
}

// It takes the root of the mean square, so that a few ragged strokes aren't lost among clean ones.
// Nor are quick ones among slow ones, since it goes by samples or by length, whichever is rougher.
pub fn Roughness.overall(strokes: [Roughness]) -> Roughness {
  by_samples = weighed(strokes, stroke => F64(stroke.count))
  by_length = weighed(strokes, stroke => stroke.length)
  rougher = if by_length.wobble > by_samples.wobble { by_length } else { by_samples }
  Roughness { ..rougher, short_length: strokes.sum(stroke => stroke.short_length) }
}

fn weighed(strokes: [Roughness], weight: fn(Roughness) -> F64) -> Roughness {
  whole = strokes.sum(stroke => weight(stroke))
  if whole == 0.0 { return Roughness {} }
  shares = strokes.map(stroke => weight(stroke) / whole)

  // Each stroke's chance is an error in that mean square, and independent errors partly cancel.
  errors = List.filled_by(strokes.size, i => shares[i] * strokes[i].chance_tremor.powi(2))
  Roughness {
    count: strokes.sum(stroke => stroke.count),
    wobble: root_mean_square(strokes, shares, stroke => stroke.wobble),
    jitter: root_mean_square(strokes, shares, stroke => stroke.jitter),
    doubtful_jitter: root_mean_square(strokes, shares, stroke => stroke.doubtful_jitter),
    chance_tremor: errors.sum(error => error * error).sqrt().sqrt(),
    length: strokes.sum(stroke => stroke.length),
  }
}

fn root_mean_square(strokes: [Roughness], shares: [F64], size: fn(Roughness) -> F64) -> F64 {
  var squares = 0.0
  for i, stroke in strokes { squares += shares[i] * size(stroke).powi(2) }
  squares.sqrt()
}

// Whether so much is in short strokes that this ink as a whole can't be called steady.
pub fn Roughness.is_too_short(self) -> Bool { 10.0 * @short_length > @length }

// The wobble that jitter doesn't explain.
pub fn Roughness.tremor(self) -> F64 { rest_of(@wobble, @jitter) }

// The jitter that no shake could have made.
pub fn Roughness.sure_jitter(self) -> F64 { rest_of(@jitter, @doubtful_jitter) }

// The most tremor that the jitter alone could have made.
pub fn Roughness.false_tremor(self) -> F64 { max(shapeless_share * @jitter, @chance_tremor) }

// The parts are independent, so it's their squares that add up to the whole.
fn rest_of(whole: F64, part: F64) -> F64 { max(whole.powi(2) - part.powi(2), 0.0).sqrt() }
