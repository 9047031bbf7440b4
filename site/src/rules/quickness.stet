// A hand shakes up to 12 times a second, and wobble that comes 20 or more times is the pen's. A
// filter parts the two between those rates.
import math { pi }
import ./averages { Averages }
import ./recording { millisecond, second }

const parting_a_second = 16.0

// Rates that are 8 a second apart take this long on each side of a sample to tell apart.
const filter_reach = 125.0 * F64(millisecond)

// The filter takes at most this many runs of samples from each side, however fast they come.
const most_runs = 25

// What's left of each value once all that's slow has been taken out. They're `interval` apart.
pub fn quick_parts(values: [F64], interval: F64) -> List<F64> {
  reach = (filter_reach / interval).to_int_clamped(0, values.size)

  // It's odd, so that each run has a middle.
  stride = reach.ceil_div(most_runs) / 2 * 2 + 1
  share = min(slow_share(interval * F64(stride)), 1.0)

  // The filter is a tapered sinc. The middle run is taken from both sides, so it has half a weight.
  weights = List.filled_by(reach / stride + 1, k => {
    taper = (pi / 2.0 * F64(k * stride) * interval / filter_reach).cos()
    if k == 0 { share / 2.0 } else { taper * (pi * share * F64(k)).sin() / (pi * F64(k)) }
  })

  // The run round each value, and round as many more past each end, where the values are all 0.
  var padded = List.filled(values.size + 2 * (reach + stride), 0.0)
  for i, value in values { padded[reach + stride + i] = value }
  averages = Averages.of(padded, it => it)
  var runs = List.filled(values.size + 2 * reach, 0.0)
  for i in 0..runs.size { runs[i] = averages.around(i32(i + stride), i32(stride)) }

  var quick = values.list()
  for k, weight in weights {
    (behind, ahead) = (runs[reach - k * stride..], runs[reach + k * stride..])
    for i in 0..quick.size { quick[i] -= weight * (behind[i] + ahead[i]) }
  }

  quick
}

// Noise has a slow part as well. This is about the whole of it, if a driver has averaged it over
// two reports. Under 60 a second, so little is quick that it can't be scaled up any further.
pub fn noise_behind(quick: F64, interval: F64) -> F64 {
  quick / (1.0 - slow_share(min(interval, F64(second) / 60.0)))
}

// Of the rates that samples this far apart can show, the share that's slow.
fn slow_share(interval: F64) -> F64 { 2.0 * parting_a_second * interval / F64(second) }
