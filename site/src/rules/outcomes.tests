import ./cases { long_line }
import ./helpers { drawn_at, line, recording_of, stroke_of }

// With a window of 20 ms, five samples lag by 0, 2.5, 5, 7.5 and 7.5 ms.
test "lag is averaged over every sample, and the trail is the longest of any stroke" {
  var analysis = Analysis()
  expect analysis.add(stroke_of(line(0, (0, 0), (2, 0), 5)))
  expect analysis.add(stroke_of(line(500, (0, 0), (0, 8), 5)))
  outcome = take_outcomes(analysis)[2]
  expect (outcome.window_ms, outcome.lag_ms, outcome.trail) == (20, 4.5, 12.0)
  expect (take_outcomes(analysis)[0].lag_ms, take_outcomes(analysis)[0].trail) == (0.0, 0.0)
}

// Over 20 ms, the pen's five samples lag by 4.5 ms on average, and the mouse's one by none.
test "a device's lag is the mean over its own samples, and the take's is over all of them" {
  analysis = Analysis.of(recording_of([
    stroke_of(line(0, (0, 0), (2, 0), 5)),
    stroke_of(line(500, (0, 0), (2, 0), 1), device: :mouse),
  ]))

  expect Device.all.map(device => device_outcomes(analysis, device)[2].lag_ms) == [4.5, 0.0, 0.0]
  expect take_outcomes(analysis)[2].lag_ms == 3.75
}

// Noise is rougher than this shake at first, but less of it outlasts 40 ms.
test "each setting leaves the wobble of whichever device is then roughest" {
  analysis = Analysis.of(recording_of([
    drawn_at(0, long_line(noise: 1.0), :pen),
    drawn_at(6000, long_line(shake: 0.5), :touch),
  ]))

  expect take_outcomes(analysis)[0].reading == device_outcomes(analysis, :pen)[0].reading
  expect take_outcomes(analysis)[4].reading == device_outcomes(analysis, :touch)[4].reading
}

test "one device's outcomes are the take's" {
  analysis = Analysis.of(recording_of([stroke_of(long_line(shake: 1.0), device: :mouse)]))
  expect device_outcomes(analysis, :mouse) == take_outcomes(analysis)
}
