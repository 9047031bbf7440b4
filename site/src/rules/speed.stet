import ./recording { Sample, millisecond, second }

// Clocks are coarse, so one step's time is too rough to divide by.
const speed_reach = 10 * millisecond

// The speed at each sample, in pixels a second.
pub fn speeds(samples: [Sample]) -> List<F64> {
  claim result.size == samples.size

  samples.map(sample => {
    before = samples.partition_point(other => other.time <= sample.time - speed_reach) - 1
    after = samples.partition_point(other => other.time < sample.time + speed_reach)
    (from, to) = (samples[max(before, 0)], samples[min(after, samples.size - 1)])
    if from.time == to.time { return 0.0 }
    from.at.to(to.at).pixels() * F64(second) / F64(to.time - from.time)
  })
}
