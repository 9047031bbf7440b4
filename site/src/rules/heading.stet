// Which way a line is going. Neighboring samples are too close together to tell, so a heading is
// taken over a short stretch.
import ./geometry { Vector, pixel }
import ./recording { Sample }

pub const heading_length = 10 * pixel

// A pen that has hardly moved in this many samples was at rest.
const most_heading_samples = 500

// The way that ink is going as it ends. That's from the latest sample that's 10 px or more from its
// end, or from as far back as a heading looks, if none is.
pub spec fn way_in(ink: [Sample]) -> Vector {
  require ink.size > 0

  (end, recent) = (ink[ink.size - 1].at, ink[max(ink.size - most_heading_samples, 0)..])
  far = recent.find_last_where(sample => sample.at.to(end).reaches(10 * pixel))
  recent[far else 0].at.to(end)
}

// The way that ink is going as it starts, which is the same from the other side.
pub spec fn way_out(ink: [Sample]) -> Vector {
  require ink.size > 0

  (start, early) = (ink[0].at, ink[..min(ink.size, most_heading_samples)])
  far = early.find_where(sample => start.to(sample.at).reaches(10 * pixel))
  start.to(early[far else early.size - 1].at)
}

// Where the last stretch of these samples begins.
pub fn last_stretch(samples: [Sample]) -> Int {
  require samples.size > 0
  claim 0 <= result < samples.size
  claim samples[result].at.to(samples[samples.size - 1].at) == way_in(samples)

  end = samples[samples.size - 1].at
  earliest = max(samples.size - most_heading_samples, 0)
  for i in reverse earliest..samples.size {
    if samples[i].at.to(end).reaches(heading_length) { return i }
  }

  earliest
}

pub fn heading_at_end(samples: [Sample]) -> Vector {
  require samples.size > 0
  claim result == way_in(samples)

  samples[last_stretch(samples)].at.to(samples[samples.size - 1].at)
}

pub fn heading_at_start(samples: [Sample]) -> Vector {
  require samples.size > 0
  claim result == way_out(samples)

  start = samples[0].at
  nearby = samples.first_items(most_heading_samples)
  end = nearby.find_where(sample => start.to(sample.at).reaches(heading_length))
    else nearby.size - 1
  start.to(nearby[end].at)
}
