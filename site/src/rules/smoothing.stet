// A stabilizer like a drawing program's, which inks the average of where the pen has just been. It
// builds new samples, and only reads the recorded ones.
import ./geometry { Point }
import ./recording { Sample, Stroke, Time, latest, millisecond }

part proofs/smoothing

// The stabilizer's settings, as how many milliseconds it averages over.
pub const windows_ms: List<Time> = [0, 10, 20, 30, 40, 60, 80, 100, 130, 160, 200]

// One sample of a preview. It's the average of the recorded ones from `first` up to its own, and
// `lag` is how old those are on average.
pub data Smoothed { sample: Sample, first: Int, lag: Int }

// A sample, and how many microseconds it counts for in an average.
data Weighted { sample: Sample, weight: Int }

// Each sample counts for the time since the one before, so that it fades from the window as time
// passes. If all counted alike, a stamp that was a little late would let in a whole extra one. The
// first counts as much as the second, and none counts for nothing, or for more than the window.
fn weigh(samples: [Sample], window: Time) -> List<Weighted> {
  claim result.size == samples.size
  claim every i, it in result { it.sample == samples[i] and 1 <= it.weight <= max(window, 1) }
  claim every i in 1..samples.size {
    result[i].weight == (samples[i].time - samples[i - 1].time).clamp(1, max(window, 1))
  }

  claim if samples.size > 1 { result[0].weight == result[1].weight }

  List.filled_by(samples.size, i => {
    later = max(i, 1)
    wait = if later < samples.size { samples[later].time - samples[later - 1].time } else { 0 }
    Weighted { sample: samples[i], weight: max(min(wait, window), 1) }
  })
}

pub fn smooth(samples: [Sample], window: Time) -> List<Smoothed> {
  // Each point of a preview stands for one recorded sample, and has its time and its pressure.
  claim result.size == samples.size
  claim every i, point in result {
    point.sample.time == samples[i].time and point.sample.pressure == samples[i].pressure
  }

  // It's the average of this stroke's samples up to that one, and takes none from the future.
  claim every i, point in result {
    0 <= point.first <= i and is_average(point, weigh(samples, window)[point.first..i + 1], window)
  }

  // The run fills the window, unless the stroke began too lately for that.
  claim every i, point in result {
    point.first == 0 or weigh(samples, window)[point.first..i + 1].sum(it => it.weight) >= window
  }

  weighted = weigh(samples, window)
  length = max(window, 1)
  var smoothed = List<Smoothed>()
  var first = 0, total = 0, x = 0, y = 0, time = 0
  for i, newest in weighted {
    invariant 0 <= first <= i and are_totals(total, x, y, time, weighted[first..i])
    invariant smoothed.size == i and (first == 0 or total >= length)
    invariant every j, point in smoothed {
      0 <= point.first <= j
        and is_average(point, weighted[point.first..j + 1], window)
        and (point.first == 0 or weighted[point.first..j + 1].sum(it => it.weight) >= window)
    }

    (sample, weight) = (newest.sample, newest.weight)
    (total, x, y, time) = (
      total + weight,
      x + weight * sample.at.x,
      y + weight * sample.at.y,
      time + weight * sample.time,
    )
    while first < i and total - weighted[first].weight >= length {
      invariant 0 <= first <= i and are_totals(total, x, y, time, weighted[first..i + 1])
      invariant first == 0 or total >= length

      (oldest, lost) = (weighted[first].sample, weighted[first].weight)
      (total, x, y, time) =
        (total - lost, x - lost * oldest.at.x, y - lost * oldest.at.y, time - lost * oldest.time)
      first += 1
    }

    // Part of the oldest sample's time may have left the window.
    (edge, cut) = (weighted[first].sample, max(total - length, 0))
    kept = total - cut
    at = Point { x: (x - cut * edge.at.x) / kept, y: (y - cut * edge.at.y) / kept }
    smoothed.push(Smoothed {
      sample: Sample { ..sample, at },
      first,
      lag: sample.time - (time - cut * edge.time) / kept,
    })
  }

  smoothed
}

spec fn are_totals(total: Int, x: Int, y: Int, time: Int, run: [Weighted]) -> Bool {
  total == run.sum(it => it.weight)
    and x == run.sum(it => it.weight * it.sample.at.x)
    and y == run.sum(it => it.weight * it.sample.at.y)
    and time == run.sum(it => it.weight * it.sample.time)
}

// Every sample of the run has a share in it, and the oldest loses whatever overhangs the window.
// The lag is how long ago the same average of their times was.
spec fn is_average(point: Smoothed, run: [Weighted], window: Int) -> Bool {
  total = run.sum(it => it.weight)
  cut = max(total - max(window, 1), 0)
  (oldest, kept) = (run[0].sample, total - cut)
  cut < run[0].weight
    and point.sample.at.x == (run.sum(it => it.weight * it.sample.at.x) - cut * oldest.at.x) / kept
    and point.sample.at.y == (run.sum(it => it.weight * it.sample.at.y) - cut * oldest.at.y) / kept
    and point.sample.time - point.lag
      == (run.sum(it => it.weight * it.sample.time) - cut * oldest.time) / kept
}

pub fn preview(samples: [Sample], window_ms: Time) -> List<Sample> {
  require window_ms * millisecond <= latest
  claim result.size == samples.size
  claim every i, point in smooth(samples, window_ms * 1000) { result[i] == point.sample }

  smooth(samples, window_ms * millisecond).map(point => point.sample)
}

// However a stroke is timed, its preview uses no sample that's older than the setting. So the lag
// is never more than that, and never negative.
pub proof fn lag_is_within_the_window(stroke: Stroke, window: Time, i: Int) {
  require 0 <= i < stroke.samples.size
  claim if smooth(stroke.samples, window) returns points {
    stroke.samples[i].time - stroke.samples[points[i].first].time <= window
      and 0 <= points[i].lag <= window
  }

  if smooth(stroke.samples, window) returns points {
    spec run = weigh(stroke.samples, window)[points[i].first..i + 1]
    weights_cover_the_time(run, max(window, 1))
    average_time_is_within(points[i], run, window)
  }
}

// Only a wait of a whole window is cut short, so a run that weighs less has no such wait.
proof fn weights_cover_the_time(run: [Weighted], length: Int) {
  require run.size > 0 and run[1..].sum(it => it.weight) < length
  require every i in 1..run.size {
    run[i].weight >= 1 and run[i].weight >= min(run[i].sample.time - run[i - 1].sample.time, length)
  }

  claim 0 <= run[1..].sum(it => it.weight)
  claim run[run.size - 1].sample.time - run[0].sample.time <= run[1..].sum(it => it.weight)

  if run.size > 1 { weights_cover_the_time(run[..run.size - 1], length) }
}

proof fn average_time_is_within(point: Smoothed, run: [Weighted], window: Int) {
  require run.size > 0 and every it in run {
    it.weight >= 1 and run[0].sample.time <= it.sample.time <= point.sample.time
  }

  require is_average(point, run, window)
  claim 0 <= point.lag <= point.sample.time - run[0].sample.time

  spec (low, high) = (run[0].sample.time, point.sample.time)
  spec total = run.sum(it => it.weight)
  spec cut = max(total - max(window, 1), 0)
  times_are_bounded(run[1..], low, high)
  prove total == run[0].weight + run[1..].sum(it => it.weight)
  prove run.sum(it => it.weight * it.sample.time)
    == run[0].weight * low + run[1..].sum(it => it.weight * it.sample.time)
  prove (run[0].weight - cut) * low <= (run[0].weight - cut) * high
  prove (total - cut) * low
    <= run.sum(it => it.weight * it.sample.time) - cut * low
    <= (total - cut) * high
}

proof fn times_are_bounded(run: [Weighted], low: Int, high: Int) {
  require every it in run { it.weight >= 1 and low <= it.sample.time <= high }

  spec total = run.sum(it => it.weight)
  claim total >= 0 and total * low <= run.sum(it => it.weight * it.sample.time) <= total * high

  if run.size > 0 { times_are_bounded(run[1..], low, high) }
}
