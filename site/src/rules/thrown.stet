// A pen can throw a single sample off its line, and be back on it by the next. No hand does that.
import ./geometry { Point, pixel }
import ./ink { distance_from_segment }
import ./recording { Sample, millisecond }

// Slighter throws are measured as any noise is.
const least_throw = 3 * pixel / 2

// Five samples that take longer than this can hold a whole shake.
const longest_five = 75 * millisecond

// The same samples, with each one that was thrown put back between its neighbors.
pub fn put_back(samples: [Sample]) -> List<Sample> {
  var mended = samples.list()
  for i in 3..samples.size - 3 {
    if not is_thrown(samples, i) { continue }
    (before, after) = (samples[i - 1].at, samples[i + 1].at)
    at = Point { x: (before.x + after.x) / 2, y: (before.y + after.y) / 2 }
    mended[i] = Sample { ..samples[i], at }
  }

  mended
}

// The neighbors of a corner or of a shake's tip are out of line as well. The tip of a hum is in
// line with the tips before and after it.
fn is_thrown(samples: [Sample], i: Int) -> Bool {
  throw = off_line(samples[i].at, samples, i, 1)
  throw >= least_throw
    and samples[i + 2].time - samples[i - 2].time <= longest_five
    and [i - 1, i + 1].all(j => 5 * off_line(samples[j].at, samples, i, 2) <= 2 * throw)
    and 5 * off_line(samples[i].at, samples, i, 3) >= 2 * throw
}

// How far a point is from the line between the two samples that are `reach` from `middle`.
fn off_line(point: Point, samples: [Sample], middle: Int, reach: Int) -> Int {
  distance_from_segment(point, samples[middle - reach].at, samples[middle + reach].at)
}
