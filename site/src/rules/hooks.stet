// A hook is a short, quick turn at the very end of a line that was going straight.
import ./geometry { pixel }
import ./heading { heading_at_end, heading_length, last_stretch }
import ./recording { Sample, millisecond }
import ./steps { step_of }

const shortest_hook = 4 * pixel
const longest_hook = 25 * pixel
const slowest_hook = 120 * millisecond
const least_turn_degrees = 50.0

// A straight line that comes in whole steps can seem to turn in its last two.
const fewest_hook_steps = 3.0

// A line that's already bending more than this ends in a curl, which was meant.
const most_bend_degrees = 20.0

// It runs from the sample at `corner` to the one at `tip`.
pub data Hook { corner: Int, tip: Int, degrees: F64, pixels: F64 }

pub fn hook_at_end(samples: [Sample]) -> Hook? {
  claim if result is some(hook) { 0 <= hook.corner < hook.tip and hook.tip == samples.size - 1 }

  tip = try samples.last()
  var sharpest: Hook? = none
  for corner in reverse 0..samples.size {
    tail = samples[corner].at.to(tip.at)
    if tip.time - samples[corner].time > slowest_hook or tail.reaches(longest_hook) { break }
    if not tail.reaches(shortest_hook) or not ends_straight(samples[..corner + 1]) { continue }
    degrees = heading_at_end(samples[..corner + 1]).degrees_to(tail)
    if degrees >= (sharpest?.degrees else least_turn_degrees) {
      sharpest = Hook { corner, tip: samples.size - 1, degrees, pixels: tail.pixels() }
    }
  }

  hook = try sharpest
  if step_of(samples) is some(step) and hook.pixels < fewest_hook_steps * step { return none }
  hook
}

fn ends_straight(samples: [Sample]) -> Bool {
  earlier = heading_at_end(samples[..last_stretch(samples) + 1])
  earlier.reaches(heading_length)
    and earlier.degrees_to(heading_at_end(samples)) <= most_bend_degrees
}
