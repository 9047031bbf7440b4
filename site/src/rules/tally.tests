import ./cases { dot, flick, plain, sloped }
import ./helpers { Drawn, in_steps, laid_out, recording_of, repeated, stroke_of }

test "each device's long, slow lines are added up apart" {
  lines = repeated(2, plain()) + [plain(device: :touch), flick(), dot()]
  analysis = Analysis.of(recording_of(laid_out(lines)))
  expect Device.all.map(
    device => Tally.of(analysis, device).baselines().sum(it => it.slow_time) / millisecond
  ) == [4000, 0, 2000]
}

fn step_in(lines: [Drawn], device: Device = :pen) -> F64? {
  analysis = Analysis.of(recording_of(laid_out(lines)))
  Tally.of(analysis, device).usual_step()
}

test "a device moves in whole steps if over half of its own measured ink does" {
  (stepped, smooth) = (in_steps([sloped()])[0], sloped())
  short = [stroke_of(smooth[0].samples[..60])]
  expect step_in([stepped, stepped, smooth]) == 1.0
  expect step_in([stepped, smooth, smooth]) is none
  expect step_in([stepped] + repeated(4, short) + repeated(9, dot())) == 1.0
  expect step_in([stepped] + repeated(3, plain(device: :mouse))) == 1.0
  expect step_in([stepped], device: :mouse) is none and step_in([dot()]) is none
}

// The root of the mean of 1 and 9 is 2.24.
test "steps of two sizes are averaged as jitter is" {
  expect (step_in(in_steps([sloped()]) + in_steps([sloped()], step: 3.0)) else 0.0).is_near(
    2.24,
    0.01,
  )
}
