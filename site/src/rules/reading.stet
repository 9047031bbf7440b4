// What one device's strokes in one take show, given that some may be too short to measure.
import ./baseline { Baseline, is_over_a_tenth_short }
import ./recording { second }
import ./roughness { Roughness, steady_wobble }

// A device has enough once this much of its long, slow lines could be measured.
const enough_time = 3 * second

// Short strokes hide a shake, so more than a few water it down. Enough long, slow lines make up for
// them, and `longer` is then what the strokes that aren't too short give alone.
pub type ShortStrokes = few | too_many | made_up_for(longer: Roughness)

// `whole` is of all the strokes. The methods below weigh that against the longer ones, so that
// short strokes can raise the wobble and the tremor, but never lower them. Only claims and tests
// look inside.
pub data Reading { whole: Roughness, short_strokes: ShortStrokes = :few }

// Each stroke was `drawn` one way, and is `left` with some roughness by a setting. Which are short
// goes by how they were drawn.
pub fn Reading.of(drawn: [Baseline], left: [Roughness]) -> Reading {
  require drawn.size == left.size
  claim identical(result.whole, Roughness.overall(left))
  claim (result.short_strokes is :few) == not is_over_a_tenth_short(drawn)
  claim (result.short_strokes is :made_up_for(_))
    == (drawn.sum(it => it.slow_time) >= 3_000_000 and is_over_a_tenth_short(drawn))

  whole = Roughness.overall(left)
  if not is_over_a_tenth_short(drawn) { return Reading { whole } }
  if drawn.sum(it => it.slow_time) < enough_time {
    return Reading { whole, short_strokes: :too_many }
  }

  var others = List<Roughness>()
  for i, stroke in drawn {
    if stroke.short_length == 0.0 { others.push(left[i]) }
  }

  Reading { whole, short_strokes: :made_up_for(Roughness.overall(others)) }
}

pub fn Reading.is_measured(self) -> Bool { @whole.count != 0 }

// Whether so much is in short strokes, and so little in long, slow lines, that a tremor can't be
// measured.
pub fn Reading.is_too_short(self) -> Bool { @short_strokes is :too_many }

// Whether an answer speaks for just the longer lines.
pub fn Reading.is_of_longer_lines(self) -> Bool { @short_strokes is :made_up_for(_) }

// It's the whole, unless the longer strokes are read apart.
fn Reading.longer(self) -> Roughness {
  if @short_strokes is :made_up_for(longer) { longer } else { @whole }
}

pub fn Reading.wobble(self) -> F64 { max(@whole.wobble, @longer().wobble) }

pub fn Reading.is_steady(self) -> Bool {
  @whole.wobble <= steady_wobble and @longer().wobble <= steady_wobble
}

// A tremor that short strokes' jitter could have made doesn't replace one that the others name.
pub fn Reading.tremor(self) -> F64 {
  claim if @short_strokes is :made_up_for(alone) {
    not (result < alone.tremor())
  } else {
    identical(result, @whole.tremor())
  }

  longer = @longer()
  is_raised =
    @whole.tremor() > longer.tremor() and (@whole.shows_tremor() or not longer.shows_tremor())
  if is_raised { @whole.tremor() } else { longer.tremor() }
}

pub fn Reading.names_tremor(self) -> Bool { @whole.shows_tremor() or @longer().shows_tremor() }

pub fn Reading.may_have_hidden_tremor(self) -> Bool {
  not @names_tremor() and (@whole.may_have_tremor() or @longer().may_have_tremor())
}

// The most jitter that a tremor could be hiding behind.
pub fn Reading.most_jitter(self) -> F64 { max(@whole.jitter, @longer().jitter) }

// Short strokes don't hide jitter, so these three go by all of the ink.
pub fn Reading.jitter(self) -> F64 { @whole.jitter }

pub fn Reading.names_jitter(self) -> Bool { @whole.shows_jitter() }

pub fn Reading.may_have_hidden_jitter(self) -> Bool {
  not @names_jitter() and @whole.may_have_jitter()
}
