// How much some ink wobbles in all, and how much of that is the device's jitter.
import ./jitter { thrown_jitter }
import ./parts { parts_of }
import ./shares { root_mean_square, rougher_shares }
import ./statistics { rest_of }
import ./wobble { Wobble }

// A line that typically strays by no more pixels than this looks clean.
pub const steady_wobble = 0.2

// Tremor and jitter may each be slight, and add up to a ragged line. Then each counts if it's at
// least this share of the wobble, as one of them always is.
const blamed_share = 0.6

// Jitter that could read as a tremor of over this many pixels can also mask one.
const masking_tremor = 0.3

// Noise that isn't bell-shaped can read as a tremor of this share of its jitter.
const shapeless_share = 0.75

// By chance, noise can read as a tremor as large as its jitter in this many samples, and twice as
// large in a quarter as many.
const chance_count = 400.0

// A corner at the very end of a stroke can't be seen. If all the rest is corners too, the few
// samples that are left say nothing of the line.
const fewest_judged = 10

// How ragged one stroke is, or several together. `count` is how many samples could be judged, along
// `length` pixels of line. `jitter` is their typical noise, `doubtful_jitter` is the part of that
// which the hand's motion could have made, and `chance_tremor` is the most tremor that the jitter
// could have made by chance.
pub data Roughness {
  count: Int = 0,
  wobble: F64 = 0.0,
  jitter: F64 = 0.0,
  doubtful_jitter: F64 = 0.0,
  chance_tremor: F64 = 0.0,
  length: F64 = 0.0,
}

// The roughness of one stroke, from the wobble at each of its samples.
pub fn Roughness.of(measured: [Wobble?]) -> Roughness {
  judged = measured.filter_map(it => it)
  if judged.size < fewest_judged and 10 * judged.size <= measured.size { return Roughness {} }
  parts = parts_of(judged)
  shares = rougher_shares(parts, it => it.count, it => it.length, it => it.wobble)
  typical_jitter = root_mean_square(parts, shares, it => it.jitter.size)
  thrown = thrown_jitter(judged)
  jitter = typical_jitter.hypot(thrown)

  // The more samples share in the jitter, the less is left to chance.
  sharing = parts.filter(part => part.jitter.size >= typical_jitter / 2.0).sum(part => part.count)
  Roughness {
    count: judged.size,
    wobble: root_mean_square(parts, shares, it => it.wobble).hypot(thrown),
    jitter,
    doubtful_jitter: root_mean_square(parts, shares, it => rest_of(it.jitter.size, it.jitter.sure)),
    chance_tremor: jitter * (chance_count / F64(sharing)).sqrt(),
    length: parts.sum(part => part.length),
  }
}

// The roughness of several strokes together.
pub fn Roughness.overall(strokes: [Roughness]) -> Roughness {
  shares = rougher_shares(strokes, it => it.count, it => it.length, it => it.wobble)

  // Each stroke's chance is an error in the mean square, and independent errors partly cancel.
  errors = List.filled_by(strokes.size, i => shares[i] * strokes[i].chance_tremor.powi(2))
  Roughness {
    count: strokes.sum(stroke => stroke.count),
    wobble: root_mean_square(strokes, shares, stroke => stroke.wobble),
    jitter: root_mean_square(strokes, shares, stroke => stroke.jitter),
    doubtful_jitter: root_mean_square(strokes, shares, stroke => stroke.doubtful_jitter),
    chance_tremor: errors.sum(error => error * error).sqrt().sqrt(),
    length: strokes.sum(stroke => stroke.length),
  }
}

// The wobble that jitter doesn't explain.
pub fn Roughness.tremor(self) -> F64 { rest_of(@wobble, @jitter) }

// The jitter that no shake could have made.
pub fn Roughness.sure_jitter(self) -> F64 { rest_of(@jitter, @doubtful_jitter) }

// The most tremor that the jitter alone could have made.
pub fn Roughness.false_tremor(self) -> F64 { max(shapeless_share * @jitter, @chance_tremor) }

fn Roughness.is_worth_naming(self, size: F64) -> Bool {
  @wobble > steady_wobble and (size > steady_wobble or size >= blamed_share * @wobble)
}

pub fn Roughness.shows_tremor(self) -> Bool {
  @is_worth_naming(@tremor()) and @tremor() >= @false_tremor()
}

pub fn Roughness.shows_jitter(self) -> Bool { @is_worth_naming(@sure_jitter()) }

// Jitter that's in doubt may itself be a shake.
pub fn Roughness.may_have_tremor(self) -> Bool {
  @wobble > steady_wobble
    and (@is_worth_naming(@tremor()) or @false_tremor() > masking_tremor or not @shows_jitter())
}

pub fn Roughness.may_have_jitter(self) -> Bool { @is_worth_naming(@jitter) }
