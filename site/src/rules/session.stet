// A recording with its measurements. Each stroke is measured once, as it's added, so lifting the
// pen stays quick however long the session gets.
import ./recording { Recording, Sample, Stroke, Time, millisecond }
import ./smoothing { smooth, windows_ms }
import ./speed { speeds }
import ./wobble { Roughness, Wobble, wobbles }

// A line that typically strays by no more pixels than this looks clean.
pub const steady_wobble = 0.2

// What one setting of the stabilizer does to one stroke.
pub data Trial { roughness: Roughness, total_lag: Int, longest_trail: F64 }

// A speed and a wobble for each sample of a stroke.
pub data Measures { speeds: List<F64>, wobbles: List<Wobble?> }

// It has a trial for each of `windows_ms`.
pub data Study { measures: Measures, trials: List<Trial> }

pub fn measure(samples: [Sample]) -> Measures {
  Measures { speeds: speeds(samples), wobbles: wobbles(samples) }
}

fn trial(samples: [Sample], window_ms: Time) -> Trial {
  smoothed = smooth(samples, window_ms * millisecond)
  var longest_trail = 0.0
  for i, point in smoothed {
    longest_trail = max(longest_trail, point.sample.at.to(samples[i].at).pixels())
  }

  Trial {
    roughness: Roughness.of(wobbles(smoothed.map(point => point.sample))),
    total_lag: smoothed.sum(point => point.lag),
    longest_trail,
  }
}

pub type Session { pub readonly recording: Recording, pub readonly studies: List<Study> }
  claim @studies.size == @recording.strokes.size

pub fn Session.new() -> Session { Session { recording: Recording(), studies: [] } }

pub fn Session.of(recording: Recording) -> Session {
  // Measuring and trying the stabilizer leave every recorded sample as it was.
  claim result.recording == recording

  Session { recording, studies: recording.strokes.map(stroke => study(stroke.samples)) }
}

// Returns false for a stroke that begins before the last one ended.
pub fn Session.add(edit self, stroke: Stroke) -> Bool {
  claim result == (stroke.start() >= old @recording.end())
  claim @recording.strokes
    == if result { old @recording.strokes + [stroke] } else { old @recording.strokes }

  if not @recording.add(stroke) { return false }
  @studies.push(study(stroke.samples))
  true
}

fn study(samples: [Sample]) -> Study {
  trials = windows_ms.map(window_ms => trial(samples, window_ms))
  Study { measures: measure(samples), trials }
}

// What one setting does to a whole session. `lag_ms` is how far the ink is behind the pen on
// average, and `trail` is the most that it's behind, in pixels.
pub data Outcome { key window_ms: Time, roughness: Roughness, lag_ms: F64, trail: F64 }

pub fn Session.outcomes(self) -> List<Outcome> {
  sample_count = max(@recording.sample_count(), 1)
  List.filled_by(windows_ms.size, level => {
    trials = @studies.map(study => study.trials[level])
    Outcome {
      window_ms: windows_ms[level],
      roughness: Roughness.overall(trials.map(trial => trial.roughness)),
      lag_ms: F64(trials.sum(trial => trial.total_lag)) / F64(sample_count * millisecond),
      trail: largest(trials.map(trial => trial.longest_trail)),
    }
  })
}

// It's 0 if there are none.
pub fn largest(sizes: [F64]) -> F64 {
  var most = 0.0
  for size in sizes { most = max(most, size) }
  most
}

// The lightest setting that leaves the line steady, if any does.
pub fn needed_level(outcomes: [Outcome]) -> Int? {
  claim if result is some(level) { outcomes[level].roughness.wobble <= steady_wobble }
  claim every outcome in outcomes[..result else outcomes.size] {
    not (outcome.roughness.wobble <= steady_wobble)
  }

  outcomes.find_where(outcome => outcome.roughness.wobble <= steady_wobble)
}
