// How much some ink wobbles in all, and how much of that is the device's jitter.
import ./jitter { thrown_jitter }
import ./parts { half_a_shake, parts_of }
import ./recording { Sample, millisecond }
import ./shares { root_mean_square, rougher_shares }
import ./statistics { rest_of }
import ./wobble { Wobble, is_loop, wobbles }

// Noise that isn't bell-shaped can read as a tremor of this share of its jitter.
const shapeless_share = 0.75

// By chance, noise can read as a tremor as large as its jitter in this many samples, and twice as
// large in a quarter as many.
const chance_count = 400.0

// A corner at the very end of a stroke can't be seen. If all the rest is corners too, the few
// samples that are left say nothing of the line.
const fewest_judged = 10

// A shake has time to be seen swinging in a stroke that lasts this long. One that goes this many
// pixels in less time is fast, and not short.
const long_stroke_time = 750 * millisecond
const long_stroke_length = 150.0

// How ragged some ink is. `count` is how many of its samples could be judged, and `jitter` is their
// typical noise. `doubtful_jitter` is the part of that which the hand's motion could have made,
// and `chance_tremor` is the most tremor that the jitter could have made by chance. `length` is
// how many pixels of line were judged, and `short_length` how many are in strokes that are too
// short to measure.
pub data Roughness {
  count: Int = 0,
  wobble: F64 = 0.0,
  jitter: F64 = 0.0,
  doubtful_jitter: F64 = 0.0,
  chance_tremor: F64 = 0.0,
  length: F64 = 0.0,
  short_length: F64 = 0.0,
}

// A brief stroke is too short unless it has room to show a shake, or is too smooth to have one.
// What it does show still counts.
pub fn Roughness.of_stroke(samples: [Sample]) -> Roughness {
  measured = wobbles(samples)
  roughness = Roughness.of(measured)
  duration = samples[samples.size - 1].time - samples[0].time
  if duration >= long_stroke_time or roughness.length >= long_stroke_length { return roughness }
  judged = measured.filter_map(it => it)
  full = judged.filter(it => it.fit is :whole | :fast)

  // With too few swings to be seen as a shake, a violent one passes for bends.
  has_room = full.sum(it => it.interval) >= half_a_shake
    and full.size > 2 * judged.count(it => it.fit == :bent)

  // A small loop isn't judged however long it takes.
  if has_room or judged.any(it => it.rules_out_shake) or is_loop(samples) { return roughness }

  var length = 0.0
  for sample in samples { length = max(length, samples[0].at.to(sample.at).pixels()) }
  Roughness { ..roughness, short_length: length }
}

pub fn Roughness.of(measured: [Wobble?]) -> Roughness {
  judged = measured.filter_map(it => it)
  if judged.size < fewest_judged and 10 * judged.size <= measured.size { return Roughness {} }
  parts = parts_of(judged)
  shares = rougher_shares(parts, it => it.count, it => it.length, it => it.wobble)
  typical_jitter = root_mean_square(parts, shares, it => it.jitter.size)
  thrown = thrown_jitter(judged)
  jitter = typical_jitter.hypot(thrown)

  // The more samples share in the jitter, the less is left to chance.
  sharing = parts.filter(part => part.jitter.size >= typical_jitter / 2.0).sum(part => part.count)
  Roughness {
    count: judged.size,
    wobble: root_mean_square(parts, shares, it => it.wobble).hypot(thrown),
    jitter,
    doubtful_jitter: root_mean_square(parts, shares, it => rest_of(it.jitter.size, it.jitter.sure)),
    chance_tremor: jitter * (chance_count / F64(sharing)).sqrt(),
    length: parts.sum(part => part.length),
  }
}

// The roughness of several strokes together.
pub fn Roughness.overall(strokes: [Roughness]) -> Roughness {
  shares = rougher_shares(strokes, it => it.count, it => it.length, it => it.wobble)

  // Each stroke's chance is an error in the mean square, and independent errors partly cancel.
  errors = List.filled_by(strokes.size, i => shares[i] * strokes[i].chance_tremor.powi(2))
  Roughness {
    count: strokes.sum(stroke => stroke.count),
    wobble: root_mean_square(strokes, shares, stroke => stroke.wobble),
    jitter: root_mean_square(strokes, shares, stroke => stroke.jitter),
    doubtful_jitter: root_mean_square(strokes, shares, stroke => stroke.doubtful_jitter),
    chance_tremor: errors.sum(error => error * error).sqrt().sqrt(),
    length: strokes.sum(stroke => stroke.length),
    short_length: strokes.sum(stroke => stroke.short_length),
  }
}

// Whether so much is in short strokes that this ink as a whole can't be called steady.
pub fn Roughness.is_too_short(self) -> Bool { 10.0 * @short_length > @length }

// The wobble that jitter doesn't explain.
pub fn Roughness.tremor(self) -> F64 { rest_of(@wobble, @jitter) }

// The jitter that no shake could have made.
pub fn Roughness.sure_jitter(self) -> F64 { rest_of(@jitter, @doubtful_jitter) }

// The most tremor that the jitter alone could have made.
pub fn Roughness.false_tremor(self) -> F64 { max(shapeless_share * @jitter, @chance_tremor) }
