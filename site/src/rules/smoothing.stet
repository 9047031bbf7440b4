// A stabilizer like a drawing program's, which inks the average of where the pen has just been. It
// builds new samples, and only reads the recorded ones.
import ./geometry { Point }
import ./recording { Sample, Time, millisecond }

// The stabilizer's settings, as how many milliseconds it averages over.
pub const windows_ms: List<Time> = [0, 10, 20, 30, 40, 60, 80, 100, 130, 160, 200]

// One sample of a preview. It's the average of the recorded ones from `first` up to its own, and
// `lag` is how old those are on average.
pub data Smoothed { sample: Sample, first: Int, lag: Int }

// A sample, and how many microseconds it counts for in an average.
data Weighted { sample: Sample, weight: Int }

// Each sample counts for the time since the one before, so that it fades from the window as time
// passes. If all counted alike, a stamp that was a little late would let in a whole extra one. The
// first counts as much as the second, and none counts for nothing, or for more than the window.
fn weigh(samples: [Sample], window: Time) -> List<Weighted> {
  claim result.size == samples.size
  claim every i, it in result { it.sample == samples[i] and 1 <= it.weight <= max(window, 1) }

  List.filled_by(samples.size, i => {
    later = max(i, 1)
    wait = if later < samples.size { samples[later].time - samples[later - 1].time } else { 0 }
    Weighted { sample: samples[i], weight: max(min(wait, window), 1) }
  })
}

pub fn smooth(samples: [Sample], window: Time) -> List<Smoothed> {
  // Each point of a preview stands for one recorded sample, and has its time and its pressure.
  claim result.size == samples.size
  claim every i, point in result {
    point.sample.time == samples[i].time and point.sample.pressure == samples[i].pressure
  }

  // It's the average of this stroke's samples up to that one, and takes none from the future.
  claim every i, point in result {
    0 <= point.first <= i
      and is_average(point.sample.at, weigh(samples, window)[point.first..i + 1], window)
  }

  weighted = weigh(samples, window)
  length = max(window, 1)
  var smoothed = List<Smoothed>()
  var first = 0, total = 0, x = 0, y = 0, time = 0
  for i, newest in weighted {
    invariant 0 <= first <= i and are_totals(total, x, y, weighted[first..i])
    invariant smoothed.size == i
    invariant every j, point in smoothed {
      0 <= point.first <= j and is_average(point.sample.at, weighted[point.first..j + 1], window)
    }

    (sample, weight) = (newest.sample, newest.weight)
    (total, x, y, time) = (
      total + weight,
      x + weight * sample.at.x,
      y + weight * sample.at.y,
      time + weight * sample.time,
    )
    while first < i and total - weighted[first].weight >= length {
      invariant 0 <= first <= i and are_totals(total, x, y, weighted[first..i + 1])

      (oldest, lost) = (weighted[first].sample, weighted[first].weight)
      (total, x, y, time) =
        (total - lost, x - lost * oldest.at.x, y - lost * oldest.at.y, time - lost * oldest.time)
      first += 1
    }

    // Part of the oldest sample's time may have left the window.
    (edge, cut) = (weighted[first].sample, max(total - length, 0))
    kept = total - cut
    at = Point { x: (x - cut * edge.at.x) / kept, y: (y - cut * edge.at.y) / kept }
    smoothed.push(Smoothed {
      sample: Sample { ..sample, at },
      first,
      lag: sample.time - (time - cut * edge.time) / kept,
    })
  }

  smoothed
}

spec fn are_totals(total: Int, x: Int, y: Int, run: [Weighted]) -> Bool {
  total == run.sum(it => it.weight)
    and x == run.sum(it => it.weight * it.sample.at.x)
    and y == run.sum(it => it.weight * it.sample.at.y)
}

// Every sample of the run has a share in it, and the oldest loses whatever overhangs the window.
spec fn is_average(point: Point, run: [Weighted], window: Int) -> Bool {
  total = run.sum(it => it.weight)
  cut = max(total - max(window, 1), 0)
  cut < run[0].weight
    and point.x
      == (run.sum(it => it.weight * it.sample.at.x) - cut * run[0].sample.at.x) / (total - cut)
    and point.y
      == (run.sum(it => it.weight * it.sample.at.y) - cut * run[0].sample.at.y) / (total - cut)
}

pub fn preview(samples: [Sample], window_ms: Time) -> List<Sample> {
  smooth(samples, window_ms * millisecond).map(point => point.sample)
}
