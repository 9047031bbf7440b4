// Wobble is how far a sample lies to one side of its line's steady course. That course is the
// parabola that best fits the samples round it, so a smooth curve has no wobble.
import ./geometry { Vector, pixel }
import ./recording { Sample, millisecond }
import ./spans { spans_of }

// A hand shakes 4 to 12 times a second, so a quarter of a second holds at least one whole shake.
const time_reach = 125 * millisecond

// A wave that's longer than this reads as a curve, and not as a ragged line.
const longest_chord = 80 * pixel
const shortest_chord = 4 * pixel

// A fit takes at most this many samples from each side, however fast the device reports.
const most_fitted = 12

// A parabola through five samples follows some of their noise, and leaves this share of it.
const noise_left_by_five = 0.717

const waypoint_spacing = 5 * pixel
const waypoints_in_a_leg = 4
const corner_degrees = 55.0

// In pixels, and positive to the right of the pen's travel. `jitter` is the part of the wobble that
// changes from one sample to the next, which is too quick to be a hand.
pub data Wobble { sideways: F64, jitter: F64 }

// It's none at corners, at the very ends, and where the pen is too slow or too fast to judge.
pub fn wobbles(samples: [Sample]) -> List<Wobble?> {
  var found = List<Wobble?>()
  found.grow_by(samples.size, none)
  for span in spans_of(away_from_corners(samples)) {
    for i in 0..span.size() {
      found[span.from + i] = wobble_at(samples[span.from..span.to], i)
    }
  }

  found
}

// A corner is drawn on purpose, so it's left out, and no fit reaches round it.
fn away_from_corners(samples: [Sample]) -> List<Bool> {
  points = waypoints(samples)
  var is_away = List.filled(samples.size, true)
  for i in 1..points.size - 1 {
    before = samples[points[max(i - waypoints_in_a_leg, 0)]].at
    after = samples[points[min(i + waypoints_in_a_leg, points.size - 1)]].at
    here = samples[points[i]].at
    if before.to(here).degrees_to(here.to(after)) > corner_degrees {
      is_away[points[i - 1]..points[i + 1]].fill(false)
    }
  }

  is_away
}

// The positions of samples that are a few pixels apart, whatever the pen's speed.
fn waypoints(samples: [Sample]) -> List<Int> {
  var points = List<Int>()
  for i, sample in samples {
    if points.last() is some(last)
        and not samples[last].at.to(sample.at).reaches(waypoint_spacing) {
      continue
    }

    points.push(i)
  }

  points
}

fn wobble_at(samples: [Sample], middle: Int) -> Wobble? {
  reach = reach_at(samples, middle)
  chord = samples[middle - reach].at.to(samples[middle + reach].at)
  if reach < 2 or not chord.reaches(shortest_chord) { return none }

  stride = reach.ceil_div(most_fitted)
  Wobble {
    sideways: off_course(samples, middle, chord, reach / stride, stride),
    jitter: off_course(samples, middle, chord, 2, 1) / noise_left_by_five,
  }
}

// How many samples on each side of `middle` count as its surroundings.
fn reach_at(samples: [Sample], middle: Int) -> Int {
  time = samples[middle].time
  first = samples.partition_point(sample => sample.time < time - time_reach)
  last = samples.partition_point(sample => sample.time <= time + time_reach) - 1
  var reach = min(middle - first, last - middle)
  while reach > 0
      and samples[middle - reach].at.to(samples[middle + reach].at).reaches(longest_chord) {
    reach = reach * 3 / 4
  }

  reach
}

// How far the middle sample is across `chord` from the parabola through `count` samples on each
// side of it. The weights are Savitzky and Golay's.
fn off_course(samples: [Sample], middle: Int, chord: Vector, count: Int, stride: Int) -> F64 {
  var course = 0.0
  for k in -count..=count {
    weight = 3 * (3 * count * count + 3 * count - 1) - 15 * k * k
    course += F64(weight) * F64(chord.cross(samples[middle + k * stride].at.to(samples[middle].at)))
  }

  total_weight = (2 * count - 1) * (2 * count + 1) * (2 * count + 3)
  course / F64(total_weight) / chord.pixels() / F64(pixel * pixel)
}

// How ragged some ink is. `count` is how many of its samples could be judged.
pub data Roughness { count: Int = 0, wobble: F64 = 0.0, jitter: F64 = 0.0 }

// It takes medians, so that a slight bend here and there doesn't count against a clean line.
pub fn Roughness.of(measured: [Wobble?]) -> Roughness {
  judged = measured.filter_map(wobble => wobble)
  Roughness {
    count: judged.size,
    wobble: median(judged.map(wobble => wobble.sideways.abs())),
    jitter: median(judged.map(wobble => wobble.jitter.abs())),
  }
}

fn median(sizes: [F64]) -> F64 {
  if sizes.is_empty() { 0.0 } else { sizes.sorted_by(size => size.ordered_bits())[sizes.size / 2] }
}

// It takes the root of the mean square, so that a few ragged strokes aren't lost among clean ones.
pub fn Roughness.overall(strokes: [Roughness]) -> Roughness {
  count = strokes.sum(stroke => stroke.count)
  if count == 0 { return Roughness {} }
  Roughness {
    count,
    wobble: (strokes.sum(stroke => F64(stroke.count) * stroke.wobble.powi(2)) / F64(count)).sqrt(),
    jitter: (strokes.sum(stroke => F64(stroke.count) * stroke.jitter.powi(2)) / F64(count)).sqrt(),
  }
}

// The wobble that jitter doesn't explain. The two are independent, so it's their squares that add.
pub fn Roughness.tremor(self) -> F64 { max(@wobble.powi(2) - @jitter.powi(2), 0.0).sqrt() }
