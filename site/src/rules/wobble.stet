// Wobble is how far a sample lies to one side of its line's steady course. That course is the
// parabola or the arc that best fits the samples round it, so a smooth curve has no wobble.
import ./averages { Averages }
import ./course { Course, Spot, arc, parabola, stamped_parabola }
import ./geometry { Vector, pixel }
import ./noise { Noise, noise_from_shake, noise_in }
import ./quickness { quick_parts }
import ./recording { Sample, millisecond }
import ./spans { Span, spans_of }
import ./steps { step_of }
import ./swings { MeantLine, meant_line }
import ./thrown { put_back }

// A hand shakes 4 to 12 times a second, so a quarter of a second holds at least one whole shake. A
// fit reaches half of that to each side.
pub const fit_reach = 125 * millisecond

// A wave that's longer than this reads as a curve, unless it swings as a shake does.
const longest_chord = 80 * pixel
const shortest_chord = 4 * pixel

// A fit has as good as all of its reach if it lasts this long, and is this far from a stroke's
// ends.
const whole_time = 200 * millisecond
const room_time = 110 * millisecond

// A parabola only follows a gentle bend, so a fit takes in no more of a curve than lies in a band
// this many pixels wide.
const widest_bend = 10.0

// Only a corner bends that much within so short a chord, so there a wider band keeps all of a
// shake.
const slow_chord = 35 * pixel
const widest_shake = 20.0

// A small screen magnifies a shake as much as it does the steps, so the band grows with those.
const narrowest_band_steps = 6.0

// A fit takes at most this many runs of samples from each side, however fast the device reports.
const most_fitted = 12

// A fit that lasts less than this follows part of a quick shake. It leaves a share that goes by the
// fourth power of its length.
const shake_showing_time = 120.0 * F64(millisecond)

// A shake of 1 px that comes six times a second scatters a shorter fit by at least the fourth power
// of its share of this time, in pixels. No fit is smooth with more scatter than looks steady.
const scattering_time = 300.0 * F64(millisecond)
const smoothest_scatter = 0.2

// With under four samples in each shake, a fit can follow nearly all of it.
const shake_showing_interval = 21.0 * F64(millisecond)

// A shake that crosses whole steps makes noise of up to this share of one.
const stepping_share = 0.3

const waypoint_spacing = 5 * pixel
const waypoints_in_a_leg = 4
const corner_degrees = 55.0

// How far a fit reached. It's `whole` unless the pen was too `fast`, the line was `bent` or had a
// corner, or it was `cramped` by an end of the stroke. The shorter it is, the more of a shake it
// hides.
pub type Fit = whole | fast | bent | cramped

// `sideways` is in pixels, and positive to the right of the pen's travel. `shaken_noise` is the
// most noise that a shake could have made here. Whole steps scatter a smooth line by under half a
// step, so `could_be_steps` says that it's scattered no more than that here.
pub data Wobble {
  sideways: F64,
  // The part of that which is too quick for a hand.
  quick: F64 = 0.0,
  // How much farther to the right it was thrown. All the rest is measured once it's been put back.
  thrown: F64,
  noise: Noise,
  shaken_noise: F64,
  could_be_steps: Bool,
  is_swinging: Bool,
  fit: Fit,
  // Even a short fit may be too close for any shake to be in it.
  rules_out_shake: Bool,
  // The microseconds and the pixels of line that each sample round here stands for.
  interval: F64,
  length: F64,
}

// How far the sample lies from its course, as it was recorded.
pub fn Wobble.strayed(self) -> F64 { @sideways + @thrown }

// It's none at corners, in dots, at the very ends, and where the pen is too slow or too fast to
// judge.
pub fn wobbles(samples: [Sample]) -> List<Wobble?> {
  var found = List<Wobble?>()
  found.grow_by(samples.size, none)
  track = Track.of(samples)
  for span in spans_of(away_from_corners(track.meant.samples)) {
    if lies_within_band(track.meant.samples[span.from..span.to]) { continue }
    for i in span.from..span.to { found[i] = track.wobble_at(i, span) }
  }

  count = found.count(it => it is not none)
  if count == 0 { return found }
  interval = found.sum(it => it?.interval else 0.0) / F64(count)
  quick = quick_parts(found.map(it => it?.sideways else 0.0), interval)
  List.filled_by(found.size, i => found[i].map(it => {
    // Whole steps are quick too, but they have a rule of their own.
    Wobble {
      ..it,
      quick: if quick[i].abs() > (track.step else 0.0) / 2.0 { quick[i] } else { 0.0 },
    }
  }))
}

// A stroke's samples with none thrown, what they were meant to follow, and the size of their steps
// if they have any.
data Track {
  recorded: [Sample],
  samples: List<Sample>,
  meant: MeantLine,
  step: F64?,
  times: Averages,
  xs: Averages,
  ys: Averages,
}

fn Track.of(recorded: [Sample]) -> Track {
  samples = put_back(recorded)
  Track {
    recorded,
    meant: meant_line(samples),
    step: step_of(recorded),
    times: Averages.of(samples, sample => F64(sample.time - samples[0].time)),
    xs: Averages.of(samples, sample => F64(sample.at.x)),
    ys: Averages.of(samples, sample => F64(sample.at.y)),
    samples,
  }
}

// A loop that's this small lies wholly in the band, and has no course to stray from.
fn lies_within_band(samples: [Sample]) -> Bool {
  samples.all(sample => samples[0].at.to(sample.at).pixels() <= widest_bend)
}

// A corner is drawn on purpose, so it's left out, and no fit reaches round it.
fn away_from_corners(samples: [Sample]) -> List<Bool> {
  points = waypoints(samples)
  var is_away = List.filled(samples.size, true)
  for i in 1..points.size - 1 {
    before = samples[points[max(i - waypoints_in_a_leg, 0)]].at
    after = samples[points[min(i + waypoints_in_a_leg, points.size - 1)]].at
    here = samples[points[i]].at
    if before.to(here).degrees_to(here.to(after)) > corner_degrees {
      is_away[points[i - 1]..points[i + 1]].fill(false)
    }
  }

  is_away
}

// Whether it turns through three quarters of a circle, which a shake never adds up to.
pub fn is_loop(samples: [Sample]) -> Bool {
  points = waypoints(samples).map(i => samples[i].at)
  var degrees = 0.0
  for i in 2..points.size {
    (before, after) = (points[i - 2].to(points[i - 1]), points[i - 1].to(points[i]))
    degrees += before.degrees_to(after).copysign(F64(before.cross(after)))
  }

  degrees.abs() >= 270.0
}

// How many pixels a stroke goes. Swings, noise and thrown samples add little to that.
pub fn meant_length(samples: [Sample]) -> F64 {
  meant = meant_line(put_back(samples)).samples
  var length = 0.0, at = samples[0].at
  for i in waypoints(meant) {
    length += at.to(meant[i].at).pixels()
    at = meant[i].at
  }

  length + at.to(samples[samples.size - 1].at).pixels()
}

// The positions of samples that are a few pixels apart, whatever the pen's speed.
fn waypoints(samples: [Sample]) -> List<Int> {
  var points = List<Int>()
  for i, sample in samples {
    if points.last() is some(last)
        and not samples[last].at.to(sample.at).reaches(waypoint_spacing) {
      continue
    }

    points.push(i)
  }

  points
}

// The surroundings of `middle` shrink until the meant line is short and straight enough to fit.
// They stay within `span`, which runs from one corner to the next.
fn Track.wobble_at(self, middle: Int, span: Span) -> Wobble? {
  var reach = reach_at(@samples[span.from..span.to], middle - span.from), is_fast = false
  while reach >= 2 {
    chord = @meant.samples[middle - reach].at.to(@meant.samples[middle + reach].at)
    if not chord.reaches(shortest_chord) { return none }
    is_too_long = chord.reaches(longest_chord) and not @meant.is_swinging[middle]
    if not is_too_long and @is_gentle(middle, reach, chord) {
      return @fitted(middle, reach, chord, is_fast)
    }

    (reach, is_fast) = (reach * 3 / 4, is_too_long)
  }

  none
}

// Whether the meant line keeps within a band along `chord`.
fn Track.is_gentle(self, middle: Int, reach: Int, chord: Vector) -> Bool {
  stride = reach.ceil_div(most_fitted)
  var left = 0, right = 0
  for k in -(reach / stride)..=reach / stride {
    across = @meant.samples[middle].at.to(@meant.samples[middle + k * stride].at).cross(chord)
    (left, right) = (max(left, across), min(right, across))
  }

  breadth = F64(left - right) / (chord.pixels() * F64(pixel * pixel))
  band = if chord.reaches(slow_chord) { widest_bend } else { widest_shake }
  breadth <= max(band, narrowest_band_steps * (@step else 0.0))
}

fn Track.fitted(self, middle: Int, reach: Int, chord: Vector, is_fast: Bool) -> Wobble {
  course = steady_course(@spots(middle, reach, chord))
  (now, time) =
    (@samples[middle].time, @samples[middle + reach].time - @samples[middle - reach].time)
  to_end = min(now - @samples[0].time, @samples[@samples.size - 1].time - now)
  interval = F64(time) / F64(2 * reach)
  Wobble {
    sideways: course.height,
    thrown: @samples[middle].at.to(@recorded[middle].at).pixels_right_of(chord),
    noise: noise_in(@samples[middle - 2..middle + 3], chord),
    shaken_noise: max(
      noise_of_largest_shake(course, F64(time), interval),
      stepping_share * (@step else 0.0),
    ),
    could_be_steps: @step is some(size) and course.scatter <= size / 2.0,
    is_swinging: @meant.is_swinging[middle],
    fit: fit_for(is_fast, to_end < room_time, time >= whole_time),
    rules_out_shake: course.scatter < min((F64(time) / scattering_time).powi(4), smoothest_scatter),
    interval,
    length: chord.pixels() / F64(2 * reach),
  }
}

table fit_for(is_fast: Bool, is_near_end: Bool, is_long: Bool) -> Fit {
  true | _    | _    => :fast
  _    | true | _    => :cramped
  _    | _    | true => :whole
  _    | _    | _    => :bent
}

// The course was fitted over `time`, to samples that are `interval` apart.
fn noise_of_largest_shake(course: Course, time: F64, interval: F64) -> F64 {
  shown = min(time / shake_showing_time, 1.0).powi(4)
  is_seen = interval <= shake_showing_interval and course.scatter < shown * widest_shake
  noise_from_shake(interval) * if is_seen { course.scatter / shown } else { widest_shake }
}

// How many samples on each side of `middle` are near it in time.
fn reach_at(samples: [Sample], middle: Int) -> Int {
  time = samples[middle].time
  first = samples.partition_point(sample => sample.time < time - fit_reach)
  last = samples.partition_point(sample => sample.time <= time + fit_reach) - 1
  min(middle - first, last - middle)
}

// Runs of samples round `middle`, each by its average. If some were skipped, a hum could keep time
// with the rest. Across is to the left of `chord`, so a course has a positive height where the
// middle sample is to its right.
fn Track.spots(self, middle: Int, reach: Int, chord: Vector) -> List<Spot> {
  stride = i32(reach.ceil_div(most_fitted))
  count = (i32(reach) - stride / 2) / stride
  first = i32(middle) - count * stride
  here = @samples[middle]
  (now, x, y) = (F64(here.time - @samples[0].time), F64(here.at.x), F64(here.at.y))
  scale = chord.pixels() * F64(pixel * pixel)
  (ahead_x, ahead_y) = (F64(chord.x) / scale, F64(chord.y) / scale)
  List.filled_by(2 * count + 1, k => {
    i = first + i32(k) * stride
    (away_x, away_y) = (@xs.around(i, stride) - x, @ys.around(i, stride) - y)
    Spot {
      time: @times.around(i, stride) - now,
      along: away_x * ahead_x + away_y * ahead_y,
      across: away_x * ahead_y - away_y * ahead_x,
    }
  })
}

// Some devices take their samples evenly and stamp them roughly, and others take them unevenly. An
// arc has to fit far better than either parabola, since it can curl part of the way round a shake.
fn steady_course(around: [Spot]) -> Course {
  var best = parabola(around)
  if stamped_parabola(around) is some(course) and course.scatter < best.scatter { best = course }
  if arc(around) is some(course) and course.scatter < best.scatter / 5.0 { best = course }
  best
}
