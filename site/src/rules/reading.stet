// What one device's strokes in one take show, given that some may be too short to measure.
import ./recording { second }
import ./roughness { Roughness }

// A device has enough once this much of its long, slow lines could be measured.
const enough_time = 3 * second

// `whole` is of all the strokes. Short ones hide a shake, so they water it down. If there are too
// many of them, but the device has enough, `longer` is what the other strokes give alone.
pub data Reading { whole: Roughness, longer: Roughness? = none }

// Each stroke was `drawn` with one roughness, and is `left` with another by some setting. Which
// are short goes by how they were drawn.
pub fn Reading.of(drawn: [Roughness], left: [Roughness], slow_time: Int) -> Reading {
  require drawn.size == left.size
  claim identical(result.whole, Roughness.overall(left))
  claim (result.longer is not none)
    == (slow_time >= 3_000_000 and Roughness.overall(drawn).is_too_short())

  whole = Roughness.overall(left)
  if slow_time < enough_time or not Roughness.overall(drawn).is_too_short() {
    return Reading { whole }
  }

  var others = List<Roughness>()
  for i, stroke in drawn {
    if stroke.short_length == 0.0 { others.push(left[i]) }
  }

  Reading { whole, longer: Roughness.overall(others) }
}

// Whether so much is in short strokes, and so little in long, slow lines, that a tremor can't be
// measured.
pub fn Reading.is_too_short(self) -> Bool { @whole.is_too_short() and @longer is none }

// Short strokes can raise it, but not lower it.
pub fn Reading.wobble(self) -> F64 { max(@whole.wobble, (@longer else @whole).wobble) }

// The most jitter that a tremor could be hiding behind.
pub fn Reading.most_jitter(self) -> F64 { max(@whole.jitter, (@longer else @whole).jitter) }
