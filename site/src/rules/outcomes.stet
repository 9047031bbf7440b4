// What each setting of the stabilizer does to a take's ink.
import ./analysis { Analysis }
import ./reading { Reading }
import ./recording { Device, Stroke, Time }
import ./roughness { Roughness }
import ./smoothing { windows_ms }
import ./study { Study, total_lag }
import ./tally { Tally }

// `lag_ms` is how far the ink is behind the pen on average, and `trail` is the most that it's
// behind, in pixels.
pub data Outcome { key window_ms: Time, reading: Reading, lag_ms: F64, trail: F64 }

// For one device's strokes, which is what its advice goes by.
pub fn device_outcomes(analysis: Analysis, device: Device) -> List<Outcome> {
  // No other device's strokes have any part in the wobble that's left, or in the lag.
  spec own = analysis.recording.strokes.filter(stroke => stroke.device == device)
  claim have_the_lags_of(result, own)
  claim every level, outcome in result { is_reading_of(outcome.reading, own, level) }

  tally = Tally.of(analysis, device)
  outcomes_for(tally, level => tally.reading(level: level))
}

// For all of a take's strokes. Each reading is that of the device that's then roughest.
pub fn take_outcomes(analysis: Analysis) -> List<Outcome> {
  claim have_the_lags_of(result, analysis.recording.strokes)

  by_device = Device.all.map(device => Tally.of(analysis, device))
  outcomes_for(Tally.of_all(analysis), level => roughest(by_device, level))
}

fn outcomes_for(tally: Tally, reading_at: fn(Int) -> Reading) -> List<Outcome> {
  claim result.size == windows_ms.size and every level, outcome in result {
    lag = tally.studies.sum(it => it.trials[level].total_lag)
    outcome.window_ms == windows_ms[level]
      and identical(outcome.lag_ms, F64(lag) / F64(max(tally.sample_count, 1) * 1000))
  }

  List.filled_by(windows_ms.size, level => Outcome {
    window_ms: windows_ms[level],
    reading: reading_at(level),
    lag_ms: tally.lag_ms(level),
    trail: tally.trail(level),
  })
}

fn roughest(tallies: [Tally], level: Int) -> Reading {
  var found = Reading { whole: Roughness {} }
  for tally in tallies {
    reading = tally.reading(level: level)
    if reading.is_measured() and reading.wobble() >= found.wobble() { found = reading }
  }

  found
}

// There's one for each setting, and its lag is the mean over every sample of these strokes.
spec fn have_the_lags_of(outcomes: [Outcome], strokes: [Stroke]) -> Bool {
  outcomes.size == windows_ms.size and every level, outcome in outcomes {
    lag = strokes.sum(stroke => total_lag(stroke.from_zero(), windows_ms[level]))
    outcome.window_ms == windows_ms[level]
      and identical(
        outcome.lag_ms,
        F64(lag) / F64(max(strokes.sum(it => it.samples.size), 1) * 1000),
      )
  }
}

spec fn is_reading_of(reading: Reading, strokes: [Stroke], level: Int) -> Bool {
  drawn = strokes.map(it => Study.of(it.from_zero()).baseline)
  left = strokes.map(it => Study.of(it.from_zero()).trials[level].roughness)
  identical(reading, Reading.of(drawn, left))
}
