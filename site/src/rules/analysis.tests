import math { tau }
import random
import ./findings { findings_in }
import ./generators { Timing, reported }
import ./geometry { Point }
import ./helpers { drawn_at, recording_of }
import ./outcomes { take_outcomes }
import ./recording { Sample }

// Samples may share a time or a place, and jump from one end of the range to the other.
test "any strokes can be measured, and every figure is a number" (
  strokes: List<List<(u8, Point, u8)>>,
) {
  var analysis = Analysis()
  for steps in strokes {
    var time = analysis.recording.end(), samples = List<Sample>()
    for (wait, at, force) in steps {
      time += Int(wait) * 100
      samples.push(Sample { time, at, pressure: Int(force) * 39 })
    }

    if Stroke.of(:pen, samples) is some(stroke) { expect analysis.add(stroke) }
  }

  _ = findings_in(analysis.recording)
  for outcome in take_outcomes(analysis) {
    expect outcome.reading.whole.tremor().is_finite() and outcome.trail.is_finite()
    expect 0.0 <= outcome.lag_ms <= F64(outcome.window_ms)
  }

  for study in analysis.studies { expect study.measures.speeds.all(speed => speed.is_finite()) }
}

test "a stroke that's moved keeps what measuring it would give, at either time" (seed: u16) {
  var rng = random.new(seed)
  timing = Timing.all[rng.below(Timing.all.size)]
  samples = reported(0.6, timing, edit rng, t => (200.0 * t, (8.0 * tau * t).sin()))
  late = drawn_at(rng.below(999_000_000), samples, :pen)
  moved =
    Analysis.of(recording_of([late])).moved([Move { stroke: 0, lead: rng.below(late.start() + 1) }])
  expect moved.studies == [Study.of(late.samples)]
  expect moved.studies == [Study.of(moved.recording.strokes[0].samples)]
}
