// Which way a line is going. Neighboring samples are too close together to tell, so a heading is
// taken over a short stretch.
import ./geometry { Vector, pixel }
import ./recording { Sample }

pub const heading_length = 10 * pixel

// A pen that has hardly moved in this many samples was at rest.
const most_heading_samples = 500

// Where the last stretch of these samples begins.
pub fn last_stretch(samples: [Sample]) -> Int {
  require samples.size > 0
  claim 0 <= result < samples.size

  end = samples[samples.size - 1].at
  earliest = max(samples.size - most_heading_samples, 0)
  for i in reverse earliest..samples.size {
    if samples[i].at.to(end).reaches(heading_length) { return i }
  }

  earliest
}

pub fn heading_at_end(samples: [Sample]) -> Vector {
  require samples.size > 0

  samples[last_stretch(samples)].at.to(samples[samples.size - 1].at)
}

pub fn heading_at_start(samples: [Sample]) -> Vector {
  require samples.size > 0

  start = samples[0].at
  nearby = samples.first_items(most_heading_samples)
  end = nearby.find_where(sample => start.to(sample.at).reaches(heading_length))
    else nearby.size - 1
  start.to(nearby[end].at)
}
