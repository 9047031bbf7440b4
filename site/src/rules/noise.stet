// Noise is the part of a line that changes from one sample to the next. It's what is left of five
// samples in a row once any smooth motion through them has been canceled.
import math { tau }
import ./geometry { Vector, pixel }
import ./recording { Sample, second }
import ./statistics { median }

const quickest_shakes_a_second = 12.0

// These weights cancel any cubic in evenly spaced samples, and their squares add up to 70.
const even_weights = [1.0, -4.0, 6.0, -4.0, 1.0]
const even_gain = 70.0.sqrt()

// In pixels. Some devices take their samples evenly and stamp them roughly, and others take them
// unevenly, so there's a reading that ignores the stamps and one that goes by them.
pub data Noise { even: F64, stamped: F64 }

// The noise at the middle one of five samples, at right angles to `heading`.
pub fn noise_in(five: [Sample], heading: Vector) -> Noise {
  require five.size == 5

  scale = heading.pixels() * F64(pixel * pixel)
  var even = 0.0, stamped = 0.0, squares = 0.0
  for i, sample in five {
    across = F64(five[2].at.to(sample.at).cross(heading)) / scale
    even += even_weights[i] * across / even_gain

    // A divided difference cancels a cubic at any five times.
    var weight = 1.0
    for j, other in five {
      if j != i { weight /= F64(sample.time - other.time) }
    }

    (stamped, squares) = (stamped + weight * across, squares + weight * weight)
  }

  has_five_times = squares.is_finite()
  Noise { even, stamped: if has_five_times { stamped / squares.sqrt() } else { even } }
}

// The median size of each reading.
pub fn Noise.typical(readings: [Noise]) -> Noise {
  Noise {
    even: median(readings, it => it.even.abs()),
    stamped: median(readings, it => it.stamped.abs()),
  }
}

// The wrong guess about the stamps takes motion for noise, so only the lower reading can be
// trusted.
pub fn Noise.least(self) -> F64 { min(@even.abs(), @stamped.abs()) }

// The most noise that a shake of one pixel makes, in samples this many microseconds apart.
pub fn noise_from_shake(interval: F64) -> F64 {
  (tau * quickest_shakes_a_second * interval / F64(second)).powi(4) / even_gain
}
