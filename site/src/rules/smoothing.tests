import math { tau }
import random
import ./generators { Timing, any_size, reported }
import ./helpers { line, on_circle, point, sample }
import ./recording { Stroke }
import ./roughness { Roughness }
import ./wobble { wobbles }

test "each point is the average of the samples in its window" {
  samples = [sample(0, 0, 0), sample(5, 10, 4), sample(10, 20, 2), sample(40, 90, 9)]
  smoothed = smooth(samples, 10 * millisecond)
  expect smoothed.map(it => it.sample.at) == [point(0, 0), point(5, 2), point(15, 3), point(90, 9)]
  expect smoothed.map(it => it.lag) == [0, 2_500, 2_500, 0]
}

test "at a steady speed, the ink is where the pen was one lag ago" {
  last = smooth(line(0, (0, 0), (2, 0), 101), 100 * millisecond)[100]
  expect last.lag == 47_500 and last.sample.at == point(200 - 19, 0)
}

test "with no window, a preview is the recording" (stroke: Stroke) {
  expect preview(stroke.samples, 0) == stroke.samples
}

test "it agrees with averaging each window afresh" (steps: List<(u8, i8, i8)>, window_ms: u8) {
  var samples = List<Sample>(), ms = 0
  for (wait, x, y) in steps {
    ms += wait % 16
    samples.push(sample(ms, x, y))
  }

  // The pen is at each sample from the one before until its own time, which is never no time at
  // all.
  var ends = List<Int>(), clock = 0
  for i in 0..samples.size {
    (earlier, later) = if i == 0 { (0, min(1, samples.size - 1)) } else { (i - 1, i) }
    clock += max(samples[later].time - samples[earlier].time, 1)
    ends.push(clock)
  }

  for i, smoothed in preview(samples, Int(window_ms) + 1) {
    opens = max(ends[i] - (Int(window_ms) + 1) * millisecond, 0)
    var x = 0, y = 0
    for j in 0..=i {
      inside = max(ends[j] - max(ends.get(j - 1) else 0, opens), 0)
      (x, y) = (x + inside * samples[j].at.x, y + inside * samples[j].at.y)
    }

    expect (smoothed.at.x, smoothed.at.y) == (x / (ends[i] - opens), y / (ends[i] - opens))
  }
}

// Over 10 ms, the last sample counts for 2, the one before for 6, and the one before that for 2.
test "a sample counts for as much of its time as is in the window" {
  samples = [sample(0, 0, 0), sample(4, 10, 0), sample(10, 20, 0), sample(12, 50, 0)]
  last = smooth(samples, 10 * millisecond)[3]
  expect (last.sample.at, last.first, last.lag) == (point(24, 0), 1, 2_800)
}

// This pen goes 0.045 px in that time.
test "stamps that are 0.1 ms late hardly move the preview" (lates: List<Bool>) {
  even = line(0, (0, 0), (2, 1), 80)
  uneven = List.filled_by(80, i => {
    Sample { ..even[i], time: even[i].time + if lates.get(i) == true { 100 } else { 0 } }
  })

  window_ms = each(windows_ms)
  (before, after) = (preview(even, window_ms), preview(uneven, window_ms))
  for i in 0..80 { expect before[i].at.to(after[i].at).pixels() <= 0.1 }
}

// The preview sets off at half the pen's speed, so this starts once the window is full.
test "the preview of a smooth arc is smooth, however it's timed" (seed: u32, timing: Timing) {
  var rng = random.new(seed)
  (radius, speed) = (any_size(edit rng, 60.0, 400.0), any_size(edit rng, 50.0, 500.0))
  arc = reported(1.0, timing, edit rng, t => on_circle(radius, speed * t / (tau * radius)))
  for window_ms in windows_ms {
    settled = preview(arc, window_ms).filter(it => it.time >= window_ms * millisecond)
    expect Roughness.of(wobbles(settled)).wobble <= 0.05
  }
}
