import ./helpers { line, sample, traced, wave }

test "a thrown sample goes back on its line, and no other moves" {
  straight = line(0, (0, 0), (2, 2), 21)
  var samples = copy straight
  samples[10] = sample(50, 23, 17)
  expect put_back(samples) == straight
}

test "a corner, a line that turns back, a hum and a shake have none" {
  samples = each(
    line(0, (0, 0), (6, 0), 10) + line(50, (60, 0), (0, 6), 10),
    line(0, (0, 0), (6, 0), 10) + line(50, (60, 0), (-6, 0), 10),
    traced(2000, t => (100.0 * t, wave(4.0, 64.0, t))),
    traced(2000, t => (100.0 * t, wave(10.0, 12.0, t)), per_second: 60),
    traced(2000, t => (100.0 * t, wave(10.0, 11.0, t)), per_second: 36),
  )
  expect put_back(samples) == samples
}
