// A stabilizer like a drawing program's, which inks the average of where the pen has just been. It
// builds new samples, and only reads the recorded ones.
import ./geometry { Point }
import ./recording { Sample, Time, millisecond }

// The stabilizer's settings, as how many milliseconds it averages over.
pub const windows_ms: List<Time> = [0, 10, 20, 30, 40, 60, 80, 100, 130, 160, 200]

// One sample of a preview. It's the average of the recorded ones from `first` up to its own, and
// `lag` is how old those are on average.
pub data Smoothed { sample: Sample, first: Int, lag: Int }

pub fn smooth(samples: [Sample], window: Time) -> List<Smoothed> {
  // Each point of a preview stands for one recorded sample, and has its time and its pressure.
  claim result.size == samples.size
  claim every i, point in result {
    point.sample.time == samples[i].time and point.sample.pressure == samples[i].pressure
  }

  // It's the average of this stroke's samples up to that one, and takes none from the future.
  claim every i, point in result {
    0 <= point.first <= i and is_average(point.sample.at, samples[point.first..i + 1])
  }

  var smoothed = List<Smoothed>()
  var first = 0, x = 0, y = 0, time = 0
  for i, sample in samples {
    invariant 0 <= first <= i and are_totals(x, y, samples[first..i])

    (x, y, time) = (x + sample.at.x, y + sample.at.y, time + sample.time)
    while first < i and sample.time - samples[first].time >= window {
      oldest = samples[first]
      (x, y, time) = (x - oldest.at.x, y - oldest.at.y, time - oldest.time)
      first += 1
    }

    count = i + 1 - first
    at = Point { x: x / count, y: y / count }
    smoothed.push(Smoothed {
      sample: Sample { ..sample, at },
      first,
      lag: sample.time - time / count,
    })
  }

  smoothed
}

spec fn are_totals(x: Int, y: Int, samples: [Sample]) -> Bool {
  x == samples.sum(sample => Int(sample.at.x)) and y == samples.sum(sample => Int(sample.at.y))
}

spec fn is_average(point: Point, samples: [Sample]) -> Bool {
  point.x == samples.sum(sample => Int(sample.at.x)) / samples.size
    and point.y == samples.sum(sample => Int(sample.at.y)) / samples.size
}

pub fn preview(samples: [Sample], window_ms: Time) -> List<Sample> {
  smooth(samples, window_ms * millisecond).map(point => point.sample)
}
