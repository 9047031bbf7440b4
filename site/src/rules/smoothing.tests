import ./helpers { line, point, sample }
import ./recording { Stroke }

test "each point is the average of the samples in its window" {
  samples = [sample(0, 0, 0), sample(5, 10, 4), sample(10, 20, 2), sample(40, 90, 9)]
  smoothed = smooth(samples, 10 * millisecond)
  expect smoothed.map(it => it.sample.at) == [point(0, 0), point(5, 2), point(15, 3), point(90, 9)]
  expect smoothed.map(it => it.lag) == [0, 2_500, 2_500, 0]
}

test "at a steady speed, the ink is where the pen was one lag ago" {
  last = smooth(line(0, (0, 0), (2, 0), 101), 100 * millisecond)[100]
  expect last.lag == 47_500 and last.sample.at == point(200 - 19, 0)
}

test "with no window, a preview is the recording" (stroke: Stroke) {
  expect preview(stroke.samples, 0) == stroke.samples
}

test "it agrees with averaging each window afresh" (steps: List<(u8, i8, i8)>, window_ms: u8) {
  var samples = List<Sample>(), ms = 0
  for (wait, x, y) in steps {
    ms += wait % 16
    samples.push(sample(ms, x, y))
  }

  for i, smoothed in preview(samples, Int(window_ms) + 1) {
    recent =
      samples[..i + 1].filter(it => samples[i].time - it.time <= Int(window_ms) * millisecond)
    expect smoothed.at.x == recent.sum(it => Int(it.at.x)) / recent.size
    expect smoothed.at.y == recent.sum(it => Int(it.at.y)) / recent.size
  }
}
