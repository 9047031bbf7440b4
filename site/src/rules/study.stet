// All that's measured in one stroke, as it was drawn and at each setting of the stabilizer.
import ./baseline { Baseline }
import ./recording { Sample, Time, millisecond }
import ./roughness { Roughness }
import ./smoothing { Smoothed, smooth, windows_ms }
import ./speed { speeds }
import ./steps { sure_step_of }
import ./wobble { Wobble, wobbles }

// Samples this far apart still show the quickest shake.
const widest_spacing = 17 * millisecond

// What one setting of the stabilizer does to one stroke.
pub data Trial { roughness: Roughness, total_lag: Int, longest_trail: F64 }

// A speed and a wobble for each sample of a stroke.
pub data Measures { speeds: List<F64>, wobbles: List<Wobble?> }

// It has a trial for each of `windows_ms`, and a `step` in pixels if the stroke moves in whole
// ones.
pub data Study { measures: Measures, baseline: Baseline, trials: List<Trial>, step: F64? }

pub fn measure(samples: [Sample]) -> Measures {
  claim result.speeds.size == samples.size and result.wobbles.size == samples.size

  Measures { speeds: speeds(samples), wobbles: wobbles(samples) }
}

pub fn Study.of(samples: [Sample]) -> Study {
  claim identical(result.measures, measure(samples))
  claim result.has_lags_of(samples)

  // Once a stroke has been judged, it counts at every heavier setting. So no setting looks steady
  // just because a ragged stroke has left its figures.
  claim every level in 1..result.trials.size {
    if result.trials[level - 1].roughness.count > 0 { result.trials[level].roughness.count > 0 }
  }

  measures = measure(samples)
  baseline = Baseline.of(samples, measures.wobbles)
  var trials = List<Trial>()
  for window_ms in windows_ms {
    var tried = trial(samples, baseline, window_ms)

    // Smoothing can shrink a short mark, or spread thrown samples into corners, until little of it
    // can be judged. That doesn't make it steady.
    if trials.last() is some(lighter) and 2 * tried.roughness.count < lighter.roughness.count {
      tried.roughness = lighter.roughness
    }

    trials.push(tried)
  }

  Study { measures, baseline, trials, step: sure_step_of(samples) }
}

pub spec fn total_lag(samples: [Sample], window_ms: Time) -> Int {
  require window_ms <= 1000

  smooth(samples, window_ms * 1000).sum(point => point.lag)
}

pub spec fn Study.has_lags_of(self, samples: [Sample]) -> Bool {
  @trials.size == windows_ms.size
    and every level, tried in @trials { tried.total_lag == total_lag(samples, windows_ms[level]) }
}

fn trial(samples: [Sample], drawn: Baseline, window_ms: Time) -> Trial {
  smoothed = smooth(samples, window_ms * millisecond)
  var longest_trail = 0.0
  for i, point in smoothed {
    longest_trail = max(longest_trail, point.sample.at.to(samples[i].at).pixels())
  }

  Trial {
    roughness: if window_ms == 0 {
      drawn.roughness
    } else {
      roughness_left(smoothed, window_ms * millisecond)
    },
    total_lag: smoothed.sum(point => point.lag),
    longest_trail,
  }
}

// A preview changes little within half of its window, so every other sample may read the same as
// all of them. That opens a long session far sooner.
fn roughness_left(smoothed: [Smoothed], window: Time) -> Roughness {
  duration = smoothed[smoothed.size - 1].sample.time - smoothed[0].sample.time
  has_spares = 2 * duration <= min(window / 2, widest_spacing) * (smoothed.size - 1)
  stride = if has_spares { 2 } else { 1 }
  taken = List.filled_by(smoothed.size.ceil_div(stride), i => smoothed[i * stride].sample)
  roughness = Roughness.of(wobbles(taken))
  Roughness { ..roughness, count: roughness.count * stride }
}
