import math { tau }
import random
import ./cases { Drawn, dot, flick, in_steps, laid_out, plain, repeated, sloped }
import ./findings { findings_in }
import ./geometry { Point }
import ./helpers { Timing, drawn_at, line, long_line, recording_of, reported, stroke_of }
import ./recording { Sample }

// With a window of 20 ms, five samples lag by 0, 2.5, 5, 7.5 and 7.5 ms.
test "lag is averaged over every sample, and the trail is the longest of any stroke" {
  var analysis = Analysis()
  expect analysis.add(stroke_of(line(0, (0, 0), (2, 0), 5)))
  expect analysis.add(stroke_of(line(500, (0, 0), (0, 8), 5)))
  outcome = analysis.outcomes()[2]
  expect (outcome.window_ms, outcome.lag_ms, outcome.trail) == (20, 4.5, 12.0)
  expect (analysis.outcomes()[0].lag_ms, analysis.outcomes()[0].trail) == (0.0, 0.0)
}

// Samples may share a time or a place, and jump from one end of the range to the other.
test "any strokes can be measured, and every figure is a number" (
  strokes: List<List<(u8, Point, u8)>>,
) {
  var analysis = Analysis()
  for steps in strokes {
    var time = analysis.recording.end(), samples = List<Sample>()
    for (wait, at, force) in steps {
      time += Int(wait) * 100
      samples.push(Sample { time, at, pressure: Int(force) * 39 })
    }

    if Stroke.of(:pen, samples) is some(stroke) { expect analysis.add(stroke) }
  }

  _ = findings_in(analysis.recording)
  for outcome in analysis.outcomes() {
    expect outcome.reading.whole.tremor().is_finite() and outcome.trail.is_finite()
    expect 0.0 <= outcome.lag_ms <= F64(outcome.window_ms)
  }

  for study in analysis.studies { expect study.measures.speeds.all(speed => speed.is_finite()) }
}

// Over 20 ms, the pen's five samples lag by 4.5 ms on average, and the mouse's one by none.
test "a device's lag is the mean over its own samples, and the take's is over all of them" {
  analysis = Analysis.of(recording_of([
    stroke_of(line(0, (0, 0), (2, 0), 5)),
    stroke_of(line(500, (0, 0), (2, 0), 1), device: :mouse),
  ]))

  expect Device.all.map(device => analysis.outcomes_of(device)[2].lag_ms) == [4.5, 0.0, 0.0]
  expect analysis.outcomes()[2].lag_ms == 3.75
}

// Noise is rougher than this shake at first, but less of it outlasts 40 ms.
test "each setting leaves the wobble of whichever device is then roughest" {
  analysis = Analysis.of(recording_of([
    drawn_at(0, long_line(noise: 1.0), :pen),
    drawn_at(6000, long_line(shake: 0.5), :touch),
  ]))

  expect analysis.outcomes()[0].reading == analysis.outcomes_of(:pen)[0].reading
  expect analysis.outcomes()[4].reading == analysis.outcomes_of(:touch)[4].reading
}

test "one device's outcomes are the take's" {
  analysis = Analysis.of(recording_of([stroke_of(long_line(shake: 1.0), device: :mouse)]))
  expect analysis.outcomes_of(:mouse) == analysis.outcomes()
}

test "each device's long, slow lines are added up apart" {
  lines = repeated(2, plain()) + [plain(device: :touch), flick(), dot()]
  analysis = Analysis.of(recording_of(laid_out(lines)))
  expect Device.all.map(
    device => analysis.baselines_of(device).sum(it => it.slow_time) / millisecond
  ) == [4000, 0, 2000]
}

fn step_in(lines: [Drawn], device: Device = :pen) -> F64? {
  Analysis.of(recording_of(laid_out(lines))).step_of(device)
}

test "a device moves in whole steps if over half of its own measured ink does" {
  (stepped, smooth) = (in_steps([sloped()])[0], sloped())
  short = [stroke_of(smooth[0].samples[..60])]
  expect step_in([stepped, stepped, smooth]) == 1.0
  expect step_in([stepped, smooth, smooth]) is none
  expect step_in([stepped] + repeated(4, short) + repeated(9, dot())) == 1.0
  expect step_in([stepped] + repeated(3, plain(device: :mouse))) == 1.0
  expect step_in([stepped], device: :mouse) is none and step_in([dot()]) is none
}

// The root of the mean of 1 and 9 is 2.24.
test "steps of two sizes are averaged as jitter is" {
  expect (step_in(in_steps([sloped()]) + in_steps([sloped()], step: 3.0)) else 0.0).is_near(
    2.24,
    0.01,
  )
}

test "a stroke that's moved keeps what measuring it would give, at either time" (seed: u16) {
  var rng = random.new(seed)
  timing = Timing.all[rng.below(Timing.all.size)]
  samples = reported(0.6, timing, edit rng, t => (200.0 * t, (8.0 * tau * t).sin()))
  late = drawn_at(rng.below(999_000_000), samples, :pen)
  moved =
    Analysis.of(recording_of([late])).moved([Move { stroke: 0, lead: rng.below(late.start() + 1) }])
  expect moved.studies == [Study.of(late.samples)]
  expect moved.studies == [Study.of(moved.recording.strokes[0].samples)]
}
