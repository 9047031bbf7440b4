// A hook is a short, quick turn at the very end of a line that was going straight.
import ./geometry { Point, Vector, pixel, to_pixels }
import ./heading { heading_at_end, heading_length, last_stretch }
import ./ink { distance_from_segment }
import ./noise { Noise, noise_in }
import ./recording { Sample, millisecond, second }
import ./roughness { Roughness }
import ./steps { step_of }
import ./wobble { wobbles }

const shortest_hook = 4 * pixel
const longest_hook = 25 * pixel
const slowest_hook = 120 * millisecond
const least_turn_degrees = 50.0

// A straight line that comes in whole steps can seem to turn in its last two.
const fewest_hook_steps = 3.0

// So can a noisy one, for up to this many times the jitter in its last samples.
const fewest_hook_jitters = 20.0
const jitter_samples = 200

// A line that's already bending more than this ends in a curl, which was meant.
const most_bend_degrees = 20.0

// A tip that's this near to the middle of a line has joined it.
const joining_distance = 3 * pixel

// It runs from the sample at `corner` to the one at `tip`.
pub data Hook { corner: Int, tip: Int, degrees: F64, pixels: F64 }

pub fn hook_at_end(samples: [Sample]) -> Hook? {
  claim if result is some(hook) { 0 <= hook.corner < hook.tip and hook.tip == samples.size - 1 }

  tip = try samples.last()
  var sharpest: Hook? = none
  for corner in reverse 0..samples.size {
    tail = samples[corner].at.to(tip.at)
    if tip.time - samples[corner].time > slowest_hook or tail.reaches(longest_hook) { break }
    if not tail.reaches(shortest_hook) or not ends_straight(samples[..corner + 1]) { continue }
    degrees = heading_at_end(samples[..corner + 1]).degrees_to(tail)
    if degrees < (sharpest?.degrees else least_turn_degrees) { continue }

    // The samples along a flick that goes straight back all tie. It turned at the farthest.
    if sharpest is some(best) and degrees == best.degrees and tail.pixels() < best.pixels {
      continue
    }

    sharpest = Hook { corner, tip: samples.size - 1, degrees, pixels: tail.pixels() }
  }

  hook = try sharpest
  body = samples[..hook.corner + 1]
  (step, jitter) = (step_of(samples) else 0.0, jitter_in(body))

  // Steps alone make jitter of under half a step.
  by_device = if jitter <= step / 2.0 {
    fewest_hook_steps * step
  } else {
    fewest_hook_jitters * jitter
  }

  if hook.pixels < by_device or closes_a_loop(body, tip.at) { return none }
  hook
}

// Noise along a line can turn it back, so this takes the noise in x or in y, if that's more than
// the jitter across it. A hum takes up to a second to show, however many samples that is.
fn jitter_in(body: [Sample]) -> F64 {
  samples = body.last_items(jitter_samples)
  in_a_second = body.count(sample => body[body.size - 1].time - sample.time <= second)
  var most = Roughness.of(wobbles(body.last_items(max(jitter_samples, in_a_second)))).sure_jitter()
  for axis in [Vector { x: pixel, y: 0 }, Vector { x: 0, y: pixel }] {
    readings = List.filled_by(max(samples.size - 4, 0), i => noise_in(samples[i..i + 5], axis))
    most = max(most, Noise.typical(readings).least())
  }

  most
}

// The tip lands on ink that the stroke left on an earlier pass, and not just on its way to the
// corner. An oval's overlap turns as a hook does, but it doesn't stick out.
fn closes_a_loop(body: [Sample], tip: Point) -> Bool {
  var pixels_back = 0.0
  for i in reverse 1..body.size {
    (from, to) = (body[i - 1].at, body[i].at)
    is_earlier_pass = pixels_back > to_pixels(longest_hook + joining_distance)
    if is_earlier_pass and distance_from_segment(tip, from, to) <= joining_distance { return true }
    pixels_back += from.to(to).pixels()
  }

  false
}

fn ends_straight(samples: [Sample]) -> Bool {
  earlier = heading_at_end(samples[..last_stretch(samples) + 1])
  earlier.reaches(heading_length)
    and earlier.degrees_to(heading_at_end(samples)) <= most_bend_degrees
}
