// A long, slow line shows a shake well, so a few of them can make up for short strokes.
import ./recording { Sample, second }
import ./wobble { Wobble, fit_reach, meant_length }

const shortest_time = second

// In pixels a second.
const fastest_speed = 300.0

// How many microseconds of a long, slow line could be measured. It's 0 for any other stroke.
pub fn slow_time_in(samples: [Sample], wobbles: [Wobble?]) -> Int {
  duration = samples[samples.size - 1].time - samples[0].time
  if duration < shortest_time { return 0 }

  // Positions are rounded, so a fraction of a pixel a second doesn't decide it.
  speed = (meant_length(samples) * F64(second) / F64(duration)).round()
  if speed > fastest_speed { 0 } else { measured_time(samples, wobbles) }
}

// A stroke's very ends are never judged, but they count if the nearest fit takes them in.
fn measured_time(samples: [Sample], wobbles: [Wobble?]) -> Int {
  var is_measured = wobbles.map(it => it is not none)
  first = is_measured.find(true) else return 0
  last = is_measured.find_last_where(it => it) else return 0
  if samples[first].time - samples[0].time <= fit_reach { is_measured[..first].fill(true) }
  if samples[samples.size - 1].time - samples[last].time <= fit_reach {
    is_measured[last..].fill(true)
  }

  var time = 0
  for i in 1..samples.size {
    if is_measured[i - 1] and is_measured[i] { time += samples[i].time - samples[i - 1].time }
  }

  time
}
