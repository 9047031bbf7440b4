// A line that swings quickly from side to side looks like a row of corners, but it was meant to run
// down the middle of them.
import ./averages { Averages }
import ./geometry { Point, pixel, to_pixels }
import ./recording { Sample, millisecond, second }

// An average over one of these times takes out whatever swings at least once in it.
const jitter_time = second / 20
const shake_time = second / 5

// No hand draws two wiggles or loops in this time, so swings that are quicker weren't meant.
const quickest_two_meant = 150 * millisecond

// A line has to swing this far to each side. Slighter swings pass for no corner anyway.
const least_swing = 3 * pixel / 2

// From side to side, a shake is up to 20 px, and a wiggle that was meant is 25 px or more.
const widest_unmeant_swing = 22.0

// A pen that circles at over this share of its speed makes loops or cusps.
const looping_share = 0.75

// One sample for each recorded one. It's the same, except where the line `is_swinging`.
pub data MeantLine { samples: List<Sample>, is_swinging: List<Bool> }

pub fn meant_line(samples: [Sample]) -> MeantLine {
  var line = MeantLine { samples: samples.list(), is_swinging: List.filled(samples.size, false) }

  // Jitter goes first, so that a shake or a meant wiggle shows through it.
  line.calm(jitter_time)
  line.calm(shake_time)
  line
}

// Averages the line over `time`, wherever it swings to and fro twice in little more than twice
// that.
fn MeantLine.calm(edit self, time: Int) {
  reaches = reaches_in(@samples, time / 2)
  middle = averaged(@samples, reaches)
  tips = tips_in(@samples, middle, reaches)
  var is_calmed = List.filled(@samples.size, false)
  for i in 4..tips.size {
    five = tips[i - 4..i + 1]
    took = @samples[five[4]].time - @samples[five[0]].time
    if 3 * took > 7 * time { continue }
    if took > quickest_two_meant and were_meant(@samples, middle, five) { continue }

    // The average rejoins the line just past the outer tips. The last tips of a stroke may not
    // show.
    swing = (five[4] - five[0]) / 2
    from = if five[0] < swing { 0 } else { five[0] - swing / 4 }
    to = if five[4] + swing >= @samples.size { @samples.size } else { five[4] + swing / 4 + 1 }
    is_calmed[from..to].fill(true)
  }

  if not is_calmed.has(true) { return }

  // Nearer to the ends than these, an average is too short to take out a swing.
  (start, end, half) = (@samples[0].time, @samples[@samples.size - 1].time, @samples.size / 2)
  first = min(@samples.partition_point(it => it.time < start + time / 2), half)
  last = max(@samples.partition_point(it => it.time <= end - time / 2) - 1, half)
  for i in 0..@samples.size {
    if not is_calmed[i] { continue }
    @samples[i] = Sample { ..@samples[i], at: middle[i.clamp(first, last)] }
    @is_swinging[i] = true
  }
}

// For each sample, how many on each side of it are within `time`.
fn reaches_in(samples: [Sample], time: Int) -> List<Int> {
  var first = 0, last = 0
  List.filled_by(samples.size, i => {
    while samples[first].time < samples[i].time - time { first += 1 }
    while last + 1 < samples.size and samples[last + 1].time <= samples[i].time + time { last += 1 }
    min(i - first, last - i)
  })
}

fn averaged(samples: [Sample], reaches: [Int]) -> List<Point> {
  xs = Averages.of(samples, sample => to_pixels(sample.at.x))
  ys = Averages.of(samples, sample => to_pixels(sample.at.y))
  List.filled_by(samples.size, i => {
    (middle, count) = (i32(i), i32(2 * reaches[i] + 1))
    Point.from_pixels(xs.around(middle, count), ys.around(middle, count))
  })
}

// The positions of the samples that are farthest from the middle, on one side and then the other.
fn tips_in(samples: [Sample], middle: [Point], reaches: [Int]) -> List<Int> {
  var tips = List<Int>(), farthest = 0.0
  for i, sample in samples {
    away = middle[i].to(sample.at)
    if not away.reaches(least_swing) { continue }
    out = away.pixels_right_of(middle[i - reaches[i]].to(middle[i + reaches[i]]))
    if out.abs() < to_pixels(least_swing) { continue }
    if out * farthest <= 0.0 {
      tips.push(i)
      farthest = out
    } else if out.abs() > farthest.abs() {
      tips[tips.size - 1] = i
      farthest = out
    }
  }

  tips
}

// Whether five tips in a row are those of a wide wiggle, or of loops.
fn were_meant(samples: [Sample], middle: [Point], five: [Int]) -> Bool {
  at = five.map(i => samples[i].at)
  width = [1, 2, 3].sum(i => {
    at[i - 1].to(at[i]).pixels_right_of(at[i - 1].to(at[i + 1])).abs() / 3.0
  })

  // A shake goes back the way it came, but a loop goes round the middle, and sweeps out an area.
  var swept = 0.0
  for i in five[0]..five[4] {
    swept += F64(middle[i].to(samples[i].at).cross(middle[i + 1].to(samples[i + 1].at)))
  }

  gone = at[0].to(at[2]).pixels() + at[2].to(at[4]).pixels()
  width > widest_unmeant_swing
    or swept.abs() / F64(pixel * pixel) > looping_share * gone * width / 2.0
}
