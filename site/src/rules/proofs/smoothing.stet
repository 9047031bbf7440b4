part of smoothing

// A stroke's preview lags by just as much, wherever the stroke is on the clock.

pub proof fn moving_keeps_the_lag(stroke: Stroke, moved: Stroke, lead: Int, window: Time, i: Int) {
  require moved.is_earlier_copy(stroke, lead) and 0 <= i < stroke.samples.size
  claim if smooth(stroke.samples, window) returns before
      and smooth(moved.samples, window) returns after {
    after[i].lag == before[i].lag
  }

  if smooth(stroke.samples, window) returns before and smooth(moved.samples, window) returns after {
    spec (weighted, shifted) = (weigh(stroke.samples, window), weigh(moved.samples, window))
    prove weigh_alike(weighted, shifted, lead)
    starts_no_earlier(weighted, shifted, lead, before[i], after[i], i, window)
    starts_no_earlier(shifted, weighted, -lead, after[i], before[i], i, window)
    spec first = before[i].first
    lags_alike(weighted[first..i + 1], shifted[first..i + 1], lead, before[i], after[i], window)
  }
}

spec fn weigh_alike(run: [Weighted], shifted: [Weighted], lead: Int) -> Bool {
  run.size == shifted.size and every i in 0..run.size {
    run[i].weight >= 1
      and shifted[i].weight == run[i].weight
      and shifted[i].sample.time == run[i].sample.time - lead
  }
}

proof fn totals_alike(run: [Weighted], shifted: [Weighted], lead: Int) {
  require weigh_alike(run, shifted, lead)

  spec total = run.sum(it => it.weight)
  claim total >= run.size and shifted.sum(it => it.weight) == total
  claim shifted.sum(it => it.weight * it.sample.time)
    == run.sum(it => it.weight * it.sample.time) - total * lead

  if run.size > 0 { totals_alike(run[1..], shifted[1..], lead) }
}

// If its run started earlier than one that fills the window, its oldest sample would have no share.
proof fn starts_no_earlier(
  all: [Weighted],
  shifted: [Weighted],
  lead: Int,
  point: Smoothed,
  other: Smoothed,
  i: Int,
  window: Time,
) {
  require weigh_alike(all, shifted, lead)
    and 0 <= point.first <= i < all.size
    and 0 <= other.first <= i
  require is_average(point, all[point.first..i + 1], window)
  require other.first == 0 or shifted[other.first..i + 1].sum(it => it.weight) >= window
  claim point.first >= other.first

  if point.first < other.first {
    // The shorter run weighs the same in both, and the rest of the longer only adds to that.
    totals_alike(all[other.first..i + 1], shifted[other.first..i + 1], lead)
    totals_alike(all[point.first + 1..other.first], shifted[point.first + 1..other.first], lead)
  }
}

proof fn lags_alike(
  run: [Weighted],
  shifted: [Weighted],
  lead: Int,
  point: Smoothed,
  other: Smoothed,
  window: Time,
) {
  require weigh_alike(run, shifted, lead)
    and run.size > 0
    and other.sample.time == point.sample.time - lead
  require is_average(point, run, window) and is_average(other, shifted, window)
  claim other.lag == point.lag

  totals_alike(run, shifted, lead)
  times_are_bounded(run[1..], 0, latest)
  times_are_bounded(shifted[1..], 0, latest)
  spec total = run.sum(it => it.weight)
  spec cut = max(total - max(window, 1), 0)
  spec times = run.sum(it => it.weight * it.sample.time) - cut * run[0].sample.time
  spec shifted_times = shifted.sum(it => it.weight * it.sample.time) - cut * shifted[0].sample.time
  prove times >= 0 and shifted_times >= 0
  prove shifted_times == times - (total - cut) * lead
  prove shifted_times / (total - cut) == times / (total - cut) - lead
}
