import ./helpers { on_circle, traced, wave }

test "a shake was meant to run down its middle, and the rest of the line is left as it was" {
  samples = traced(3000, t => (100.0 * t, if 1.0 <= t <= 2.0 { wave(8.0, 5.0, t) } else { 0.0 }))
  line = meant_line(samples)
  expect line.samples[220..380].all(it => it.at.y.abs() < pixel / 2)
  expect line.is_swinging[205..395].all(it => it)
  expect line.samples[..185] == samples[..185] and line.samples[415..] == samples[415..]
  expect not line.is_swinging[..185].has(true) and not line.is_swinging[415..].has(true)
}

test "a curve, a slow or wide wave and a lone bump were all meant" {
  samples = each(
    traced(2000, t => on_circle(30.0, 3.0 * t)),
    traced(2000, t => (100.0 * t, wave(8.0, 4.0, t))),
    traced(2000, t => (100.0 * t, wave(12.5, 6.0, t))),
    traced(2000, t => (100.0 * t, if 1.0 <= t <= 1.125 { wave(8.0, 8.0, t) } else { 0.0 })),
  )
  expect meant_line(samples).samples == samples
}

expect meant_line([]).samples.is_empty()
