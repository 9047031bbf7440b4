// What some of a take's strokes add up to, which are usually one device's.
import ./analysis { Analysis }
import ./baseline { Baseline }
import ./reading { Reading }
import ./recording { Device, Stroke, millisecond }
import ./smoothing { windows_ms }
import ./statistics { largest }
import ./study { Study, total_lag }

// It borrows the studies, which are too large to copy.
pub type Tally { pub readonly studies: List<read Study>, pub readonly sample_count: Int }

pub fn Tally.of(analysis: Analysis, device: Device) -> Tally {
  // No other device's strokes have any part in it, nor count towards having enough.
  spec own = analysis.recording.strokes.filter(stroke => stroke.device == device)
  claim result.has_lags_of(own)
  claim result.has_studies_of(own)

  var tally = Tally { studies: [], sample_count: 0 }
  for i, stroke in analysis.recording.strokes {
    spec so_far = analysis.recording.strokes[..i].filter(it => it.device == device)

    invariant tally.has_lags_of(so_far)
    invariant tally.studies.size == so_far.size
      and every j, counted in so_far { identical(tally.studies[j], Study.of(counted.from_zero())) }

    if stroke.device == device { tally.add(stroke, analysis.studies[i]) }
  }

  tally
}

pub fn Tally.of_all(analysis: Analysis) -> Tally {
  claim result.has_lags_of(analysis.recording.strokes)

  var tally = Tally { studies: [], sample_count: 0 }
  for i, stroke in analysis.recording.strokes {
    invariant tally.has_lags_of(analysis.recording.strokes[..i])

    tally.add(stroke, analysis.studies[i])
  }

  tally
}

fn Tally.add(edit self, stroke: Stroke, study: read Study) {
  from study

  @studies.push(study)
  @sample_count += stroke.samples.size
}

// Its baselines, and the roughness that each setting leaves, are just those of these strokes.
pub spec fn Tally.has_studies_of(self, strokes: [Stroke]) -> Bool {
  identical(@studies.map(it => it.baseline), strokes.map(it => Study.of(it.from_zero()).baseline))
    and every level in 0..windows_ms.size {
      identical(
        @studies.map(it => it.trials[level].roughness),
        strokes.map(it => Study.of(it.from_zero()).trials[level].roughness),
      )
    }
}

// It has as many samples as these strokes, and at each setting they lag by as much in all.
pub spec fn Tally.has_lags_of(self, strokes: [Stroke]) -> Bool {
  @sample_count == strokes.sum(stroke => stroke.samples.size)
    and every level in 0..windows_ms.size {
      @studies.sum(study => study.trials[level].total_lag)
        == strokes.sum(stroke => total_lag(stroke.from_zero(), windows_ms[level]))
    }
}

pub fn Tally.baselines(self) -> List<Baseline> { @studies.map(study => study.baseline) }

// How ragged the strokes are at a setting. The first is no smoothing.
pub fn Tally.reading(self, level: Int = 0) -> Reading {
  Reading.of(@baselines(), @studies.map(study => study.trials[level].roughness))
}

// How far the ink is behind the pen at a setting, on average.
pub fn Tally.lag_ms(self, level: Int) -> F64 {
  F64(@studies.sum(study => study.trials[level].total_lag))
    / F64(max(@sample_count, 1) * millisecond)
}

// The most that it's behind, in pixels.
pub fn Tally.trail(self, level: Int) -> F64 {
  largest(@studies.map(study => study.trials[level].longest_trail))
}

// The size of the steps in pixels, if most of the measured ink moves in whole ones. They change
// with the size that the paper shows at, so they're averaged as jitter is.
pub fn Tally.usual_step(self) -> F64? {
  var measured = 0, stepped = 0, squares = 0.0
  for study in @studies {
    count = study.baseline.roughness.count
    measured += count
    step = study.step else continue
    stepped += count
    squares += F64(count) * step * step
  }

  if 2 * stepped > measured { (squares / F64(stepped)).sqrt() } else { none }
}
