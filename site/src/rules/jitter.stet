// The three ways that a device's jitter shows: from one sample to the next, as a hum, and as single
// samples that are thrown off the line.
import ./noise { Noise }
import ./quickness { noise_behind }
import ./recording { second }
import ./statistics { median, rest_of }
import ./wobble { Wobble }

// No stamps are exact, so at any rate of samples this share of a tremor may read as jitter.
const mistimed_share = 1.0 / 15.0

// Up to this share of a shake can read as quick, or the larger one where fits were cut short.
const quick_share_of_shake = 0.25
const quick_share_in_short_fits = 0.45

// A hand's shake crosses its course up to 24 times a second, and a hum 40 times or more.
const most_crossings_a_second = 30.0

// The median size of normal noise, as a share of its root mean square.
const median_share = 0.6745

// In pixels. `sure` is how much of its `size` no shake could have made.
pub data Jitter { size: F64, sure: F64 }

// Two readings of the same ink may each miss some of its jitter.
pub fn Jitter.or_larger(self, other: Jitter) -> Jitter {
  Jitter { size: max(@size, other.size), sure: max(@sure, other.sure) }
}

// The jitter from one sample to the next, in ink that typically strays by `wobble`.
pub fn sample_jitter(judged: [Wobble], wobble: F64) -> Jitter {
  noise = Noise.typical(judged.map(it => it.noise))

  // A slow line's steps come as slowly as a shake, but they're the device's all the same.
  if 2 * judged.count(it => it.could_be_steps) >= judged.size {
    size = max(noise.even, wobble)
    return Jitter { size, sure: size }
  }

  could_be_shake = noise.least() <= mistimed_share * rest_of(wobble, noise.even)
    or 2 * judged.count(it => noise.least() <= it.shaken_noise) >= judged.size
  Jitter { size: noise.even, sure: if could_be_shake { 0.0 } else { noise.least() } }
}

// Jitter that's too quick for a hand, but changes little from one sample to the next. The median of
// two waves together is less than their own medians would suggest, so `whole_wobble` is the ink's
// wobble with the hum counted in full.
pub data Hum { jitter: Jitter, whole_wobble: F64 }

// It's none if a shake could be as quick.
pub fn hum_in(judged: [Wobble], wobble: F64) -> Hum? {
  if not is_quicker_than_a_shake(judged, wobble) { return none }
  quick = median(judged, it => it.quick.abs())
  slow = median(judged, it => (it.sideways - it.quick).abs())
  whole_wobble = max(wobble, quick.hypot(slow))
  interval = judged.sum(it => it.interval) / F64(judged.size)
  size = min(noise_behind(quick, interval), whole_wobble)
  is_sure = has_whole_fits(judged) or crosses_as_a_hum(judged, wobble)
  Hum { jitter: Jitter { size, sure: if is_sure { size } else { 0.0 } }, whole_wobble }
}

fn has_whole_fits(judged: [Wobble]) -> Bool {
  4 * judged.count(it => it.fit == :whole) >= 3 * judged.size
}

fn is_quicker_than_a_shake(judged: [Wobble], wobble: F64) -> Bool {
  by_shake = if has_whole_fits(judged) { quick_share_of_shake } else { quick_share_in_short_fits }
  2 * judged.count(it => it.quick.abs() > by_shake * wobble) >= judged.size
}

// Short fits chop a shake up, but don't make it change sides more often. Three swings are allowed
// for the two ends and for chance.
fn crosses_as_a_hum(judged: [Wobble], wobble: F64) -> Bool {
  clear = judged.filter(it => it.sideways.abs() >= wobble / 2.0)
  swings = clear.chunks_by(it => it.sideways > 0.0).size
  F64(swings - 3) >= most_crossings_a_second * judged.sum(it => it.interval) / F64(second)
}

// Thrown samples are too few for a median, so they count as noise of the same mean square would.
// Once they're rarer than one in twenty, they count in proportion, so that a stray one is nothing.
pub fn thrown_jitter(judged: [Wobble]) -> F64 {
  count = F64(judged.size)
  (mean, mean_square) =
    (judged.sum(it => it.thrown.abs()) / count, judged.sum(it => it.thrown.powi(2)) / count)
  median_share * min(mean_square.sqrt(), 20.0.sqrt() * mean)
}
