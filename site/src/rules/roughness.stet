// How much some ink wobbles in all, and how much of that is the device's jitter.
import ./noise { Noise, median }
import ./wobble { Wobble }

// No stamps are exact, so at any rate of samples this share of a tremor may read as jitter.
const mistimed_share = 1.0 / 15.0

// Noise that isn't bell-shaped can read as a tremor of this share of its jitter.
const shapeless_share = 0.75

// By chance, noise can read as a tremor as large as its jitter in this many samples, and twice as
// large in a quarter as many.
const chance_count = 400.0

// A corner at the very end of a stroke can't be seen. If all the rest is corners too, the few
// samples that are left say nothing of the line.
const fewest_judged = 10

// How ragged some ink is. `count` is how many of its samples could be judged, and `jitter` is their
// typical noise. `doubtful_jitter` is the part of that which the hand's motion could have made,
// and `chance_tremor` is the most tremor that the jitter could have made by chance.
pub data Roughness {
  count: Int = 0,
  wobble: F64 = 0.0,
  jitter: F64 = 0.0,
  doubtful_jitter: F64 = 0.0,
  chance_tremor: F64 = 0.0,
}

// It takes medians, so that a slight bend here and there doesn't count against a clean line.
pub fn Roughness.of(measured: [Wobble?]) -> Roughness {
  judged = measured.filter_map(it => it)
  if judged.size < fewest_judged and 10 * judged.size <= measured.size { return Roughness {} }
  wobble = median(judged.map(it => it.sideways.abs()))
  noise = Noise.typical(judged.map(it => it.noise))

  // A slow line's steps come as slowly as a shake, but they're the device's all the same.
  is_steps = 2 * judged.count(it => it.could_be_steps) >= judged.size
  jitter = if is_steps { max(noise.even, wobble) } else { noise.even }

  could_be_shake = noise.least() <= mistimed_share * rest_of(wobble, jitter)
    or 2 * judged.count(it => noise.least() <= it.shaken_noise) >= judged.size
  sure_jitter = if is_steps { jitter } else if could_be_shake { 0.0 } else { noise.least() }
  Roughness {
    count: judged.size,
    wobble,
    jitter,
    doubtful_jitter: rest_of(jitter, sure_jitter),
    chance_tremor: jitter * (chance_count / F64(judged.size)).sqrt(),
  }
}

// It takes the root of the mean square, so that a few ragged strokes aren't lost among clean ones.
pub fn Roughness.overall(strokes: [Roughness]) -> Roughness {
  count = strokes.sum(stroke => stroke.count)
  if count == 0 { return Roughness {} }

  // Each stroke's chance is an error in that mean square, and independent errors partly cancel.
  errors = strokes.map(stroke => F64(stroke.count) * stroke.chance_tremor.powi(2) / F64(count))
  Roughness {
    count,
    wobble: root_mean_square(strokes, stroke => stroke.wobble),
    jitter: root_mean_square(strokes, stroke => stroke.jitter),
    doubtful_jitter: root_mean_square(strokes, stroke => stroke.doubtful_jitter),
    chance_tremor: errors.sum(error => error * error).sqrt().sqrt(),
  }
}

fn root_mean_square(strokes: [Roughness], size: fn(Roughness) -> F64) -> F64 {
  squares = strokes.sum(stroke => F64(stroke.count) * size(stroke).powi(2))
  (squares / F64(strokes.sum(stroke => stroke.count))).sqrt()
}

// The wobble that jitter doesn't explain.
pub fn Roughness.tremor(self) -> F64 { rest_of(@wobble, @jitter) }

// The jitter that no shake could have made.
pub fn Roughness.sure_jitter(self) -> F64 { rest_of(@jitter, @doubtful_jitter) }

// The most tremor that the jitter alone could have made.
pub fn Roughness.false_tremor(self) -> F64 { max(shapeless_share * @jitter, @chance_tremor) }

// The parts are independent, so it's their squares that add up to the whole.
fn rest_of(whole: F64, part: F64) -> F64 { max(whole.powi(2) - part.powi(2), 0.0).sqrt() }
