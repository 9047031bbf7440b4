// What one device's strokes in one take show, given that some may be too short to measure.
import ./baseline { Baseline, is_over_a_tenth_short, slow_time_among }
import ./recording { second }
import ./roughness { Roughness }

// A device has enough once this much of its long, slow lines could be measured.
const enough_time = 3 * second

// Short strokes hide a shake, so more than a few water it down. Enough long, slow lines make up for
// them, and `longer` is then what the strokes that aren't too short give alone.
pub type ShortStrokes = few | too_many | made_up_for(longer: Roughness)

// `whole` is of all the strokes.
pub data Reading { whole: Roughness, short_strokes: ShortStrokes = :few }

// Each stroke was `drawn` one way, and is `left` with some roughness by a setting. Which are short
// goes by how they were drawn.
pub fn Reading.of(drawn: [Baseline], left: [Roughness]) -> Reading {
  require drawn.size == left.size
  claim identical(result.whole, Roughness.overall(left))
  claim (result.short_strokes is :few) == not is_over_a_tenth_short(drawn)
  claim (result.short_strokes is :made_up_for(_))
    == (slow_time_among(drawn) >= 3_000_000 and is_over_a_tenth_short(drawn))

  whole = Roughness.overall(left)
  if not is_over_a_tenth_short(drawn) { return Reading { whole } }
  if slow_time_among(drawn) < enough_time { return Reading { whole, short_strokes: :too_many } }

  var others = List<Roughness>()
  for i, stroke in drawn {
    if stroke.short_length == 0.0 { others.push(left[i]) }
  }

  Reading { whole, short_strokes: :made_up_for(Roughness.overall(others)) }
}

pub fn Reading.is_measured(self) -> Bool { @whole.count != 0 }

// Whether so much is in short strokes, and so little in long, slow lines, that a tremor can't be
// measured.
pub fn Reading.is_too_short(self) -> Bool { @short_strokes is :too_many }

// Whether an answer speaks for just the longer lines.
pub fn Reading.is_of_longer_lines(self) -> Bool { @short_strokes is :made_up_for(_) }

// It's the whole, unless the longer strokes are read apart.
pub fn Reading.longer(self) -> Roughness {
  if @short_strokes is :made_up_for(longer) { longer } else { @whole }
}

// Short strokes can raise it, but not lower it.
pub fn Reading.wobble(self) -> F64 { max(@whole.wobble, @longer().wobble) }

// The most jitter that a tremor could be hiding behind.
pub fn Reading.most_jitter(self) -> F64 { max(@whole.jitter, @longer().jitter) }
