// A brief stroke is too short to measure for tremor, unless it has room to show a shake, or is too
// smooth to have one. What it does show still counts.
import ./parts { half_a_shake }
import ./recording { Sample, millisecond }
import ./wobble { Wobble, is_loop }

// A shake has time to be seen swinging in a stroke that lasts this long. One that goes this many
// pixels in less time is fast, and not short.
const long_stroke_time = 750 * millisecond
const long_stroke_length = 150.0

// How many pixels a stroke that's too short gets from its start. It's 0 for any other stroke.
pub fn short_length_in(samples: [Sample], wobbles: [Wobble?], judged_length: F64) -> F64 {
  duration = samples[samples.size - 1].time - samples[0].time
  if duration >= long_stroke_time or judged_length >= long_stroke_length { return 0.0 }
  judged = wobbles.filter_map(it => it)

  // A small loop isn't judged however long it takes.
  if has_room_for_a_shake(judged) or judged.any(it => it.rules_out_shake) or is_loop(samples) {
    return 0.0
  }

  var length = 0.0
  for sample in samples { length = max(length, samples[0].at.to(sample.at).pixels()) }
  length
}

// With too few swings to be seen as a shake, a violent one passes for bends.
fn has_room_for_a_shake(judged: [Wobble]) -> Bool {
  full = judged.filter(it => it.fit is :whole | :fast)
  full.sum(it => it.interval) >= half_a_shake
    and full.size > 2 * judged.count(it => it.fit == :bent)
}
