// One take's recording, with its measurements. Each stroke is measured once, as it's added, so
// lifting the pen stays quick however long the take gets.
import ./baseline { Baseline }
import ./reading { Reading }
import ./recording { Device, Move, Recording, Stroke, Time, millisecond }
import ./roughness { Roughness }
import ./smoothing { windows_ms }
import ./statistics { largest }
import ./study { Study, Trial, total_lag }

pub type Analysis { pub readonly recording: Recording, pub readonly studies: List<Study> }
  claim @studies.size == @recording.strokes.size
  // What's kept for a stroke is what measuring its own samples gives. They're timed from its start,
  // so it stays true when the stroke is moved.
  claim every i, stroke in @recording.strokes {
    identical(@studies[i], Study.of(stroke.from_zero()))
  }
  // These are its preview's lags too, as `moving_keeps_the_lag` shows.
  claim every i, stroke in @recording.strokes { @studies[i].has_lags_of(stroke.from_zero()) }

pub fn Analysis.new() -> Analysis { Analysis { recording: Recording(), studies: [] } }

pub fn Analysis.of(recording: Recording) -> Analysis {
  // Measuring and trying the stabilizer leave every recorded sample as it was.
  claim result.recording == recording

  Analysis { recording, studies: recording.strokes.map(stroke => Study.of(stroke.from_zero())) }
}

// Returns false for a stroke that begins before the last one ended.
pub fn Analysis.add(edit self, stroke: Stroke) -> Bool {
  claim result == (stroke.start() >= old @recording.end())
  claim @recording.strokes
    == if result { old @recording.strokes + [stroke] } else { old @recording.strokes }

  if not @recording.add(stroke) { return false }
  @studies.push(Study.of(stroke.from_zero()))
  true
}

// Just the strokes that have a move, each at its new time. None has to be measured again.
pub fn Analysis.moved(self, moves: [Move]) -> Analysis {
  claim result.recording == @recording.moved(moves)
  claim identical(result.studies, moves.map(move => @studies[move.stroke]))

  Analysis { recording: @recording.moved(moves), studies: moves.map(move => @studies[move.stroke]) }
}

pub fn Analysis.earlier_by(self, lead: Int) -> Analysis {
  claim result.is_earlier_copy(self, lead)

  @moved(List.filled_by(@studies.size, stroke => Move { stroke, lead }))
}

// It has all of the other's strokes, each this much earlier, and the very same measurements.
pub spec fn Analysis.is_earlier_copy(self, other: Analysis, lead: Int) -> Bool {
  identical(@studies, other.studies)
    and @recording.strokes.size == other.recording.strokes.size
    and every i, stroke in @recording.strokes {
      stroke.is_earlier_copy(other.recording.strokes[i], lead)
    }
}

// What one setting does to each of one device's strokes.
fn Analysis.trials_of(self, device: Device, level: Int) -> List<Trial> {
  require 0 <= level < windows_ms.size
  claim identical(result, tried_on(@strokes_of(device), level))

  var own = List<Trial>()
  for i, stroke in @recording.strokes {
    if stroke.device == device { own.push(@studies[i].trials[level]) }
  }

  own
}

spec fn Analysis.strokes_of(self, device: Device) -> [Stroke] {
  claim every stroke in result { Study.of(stroke.from_zero()).trials.size == windows_ms.size }

  @recording.strokes.filter(stroke => stroke.device == device)
}

spec fn tried_on(strokes: [Stroke], level: Int) -> [Trial] {
  require 0 <= level < windows_ms.size

  strokes.map(stroke => Study.of(stroke.from_zero()).trials[level])
}

// How ragged one device's strokes are at a setting. The first is no smoothing.
pub fn Analysis.reading_of(self, device: Device, level: Int = 0) -> Reading {
  require 0 <= level < windows_ms.size

  // No other device's strokes have any part in it, nor count towards having enough.
  spec own = @strokes_of(device)
  claim identical(
    result,
    Reading.of(baselines_among(own), tried_on(own, level).map(it => it.roughness)),
  )

  Reading.of(@baselines_of(device), @trials_of(device, level).map(tried => tried.roughness))
}

pub fn Analysis.baselines_of(self, device: Device) -> List<Baseline> {
  claim identical(result, baselines_among(@strokes_of(device)))

  var own = List<Baseline>()
  for i, stroke in @recording.strokes {
    if stroke.device == device { own.push(@studies[i].baseline) }
  }

  own
}

spec fn baselines_among(strokes: [Stroke]) -> [Baseline] {
  strokes.map(stroke => Study.of(stroke.from_zero()).baseline)
}

// The size of one device's steps in pixels, if most of its measured ink moves in whole ones. They
// change with the size that the paper shows at, so they're averaged as its jitter is.
pub fn Analysis.step_of(self, device: Device) -> F64? {
  var measured = 0, stepped = 0, squares = 0.0
  for i, stroke in @recording.strokes {
    if stroke.device != device { continue }
    count = @studies[i].baseline.roughness.count
    measured += count
    step = @studies[i].step else continue
    stepped += count
    squares += F64(count) * step * step
  }

  if 2 * stepped > measured { (squares / F64(stepped)).sqrt() } else { none }
}

// What one setting does to some strokes. `lag_ms` is how far the ink is behind the pen on
// average, and `trail` is the most that it's behind, in pixels.
pub data Outcome { key window_ms: Time, reading: Reading, lag_ms: F64, trail: F64 }

// What each setting does to one device's strokes, which is what its advice goes by.
pub fn Analysis.outcomes_of(self, device: Device) -> List<Outcome> {
  // No other device's strokes have any part in the wobble that's left, or in the lag.
  spec own = @strokes_of(device)
  claim result.size == windows_ms.size
  claim every level, outcome in result {
    trials = tried_on(own, level)
    outcome.window_ms == windows_ms[level]
      and identical(outcome.reading.whole, Roughness.overall(trials.map(it => it.roughness)))
      and identical(
        outcome.lag_ms,
        F64(trials.sum(it => it.total_lag)) / F64(max(own.sum(it => it.samples.size), 1) * 1000),
      )
  }

  claim every level, outcome in result {
    if @reading_of(device, level: level) returns reading { identical(outcome.reading, reading) }
  }

  sample_count = @sample_count_of(device)
  List.filled_by(windows_ms.size, level => {
    trials = @trials_of(device, level)
    Outcome {
      window_ms: windows_ms[level],
      reading: @reading_of(device, level: level),
      lag_ms: F64(trials.sum(tried => tried.total_lag)) / F64(max(sample_count, 1) * millisecond),
      trail: largest(trials.map(tried => tried.longest_trail)),
    }
  })
}

fn Analysis.sample_count_of(self, device: Device) -> Int {
  claim result == @strokes_of(device).sum(stroke => stroke.samples.size)

  var count = 0
  for stroke in @recording.strokes {
    if stroke.device == device { count += stroke.samples.size }
  }

  count
}

// What each setting does to the whole take. Its reading is that of the roughest device.
pub fn Analysis.outcomes(self) -> List<Outcome> {
  // Each setting's lag is the mean over every sample of every stroke.
  claim result.size == windows_ms.size
  claim every level, outcome in result {
    outcome.window_ms == windows_ms[level]
      and identical(
        outcome.lag_ms,
        F64(@lag_at(level)) / F64(max(@recording.sample_count(), 1) * 1000),
      )
  }

  sample_count = max(@recording.sample_count(), 1)
  List.filled_by(windows_ms.size, level => {
    trials = @studies.map(study => study.trials[level])
    Outcome {
      window_ms: windows_ms[level],
      reading: @roughest_at(level),
      lag_ms: F64(@lag_at(level)) / F64(sample_count * millisecond),
      trail: largest(trials.map(trial => trial.longest_trail)),
    }
  })
}

fn Analysis.roughest_at(self, level: Int) -> Reading {
  var roughest = Reading { whole: Roughness {} }
  for device in Device.all {
    own = @reading_of(device, level: level)
    if own.is_measured() and own.wobble() >= roughest.wobble() { roughest = own }
  }

  roughest
}

fn Analysis.lag_at(self, level: Int) -> Int {
  require 0 <= level < windows_ms.size
  claim result == @recording.strokes.sum(stroke => total_lag(stroke.from_zero(), windows_ms[level]))

  var total = 0
  for kept in @studies { total += kept.trials[level].total_lag }

  total
}
