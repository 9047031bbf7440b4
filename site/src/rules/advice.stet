// How much smoothing one device's strokes need.
import ./outcomes { Outcome }

// The lightest setting that leaves the line steady, if any does.
pub fn needed_level(outcomes: [Outcome]) -> Int? {
  claim if result is some(level) { outcomes[level].reading.is_steady() }
  claim every outcome in outcomes[..result else outcomes.size] { not outcome.reading.is_steady() }

  // Neither short strokes nor longer ones can make a setting seem to steady the others.
  claim if result is some(level) {
    reading = outcomes[level].reading
    reading.whole.wobble <= 0.2
      and if reading.short_strokes is :made_up_for(alone) { alone.wobble <= 0.2 }
  }

  outcomes.find_where(outcome => outcome.reading.is_steady())
}

// What to say of some outcomes. Short strokes may need more than `at_least` says.
pub type Advice =
  | too_short
  | already_steady
  | steadied_by(level: Int)
  | at_least(level: Int)
  | never_steady

// It's none if there was nothing to measure.
pub fn advice_for(outcomes: [Outcome]) -> Advice? {
  require outcomes.size > 0

  // Lines are only called steady if they were measured, and then only at the level that's needed.
  claim if result is some(:already_steady | :steadied_by(_)) {
    outcomes[0].reading.whole.count != 0 and not outcomes[0].reading.is_too_short()
  }

  claim if result is some(:already_steady) { needed_level(outcomes) == 0 }
  claim if result is some(:steadied_by(level) | :at_least(level)) {
    needed_level(outcomes) == level
  }

  if not outcomes[0].reading.is_measured() { return none }
  is_too_short = outcomes[0].reading.is_too_short()
  match needed_level(outcomes) {
    some(0) => if is_too_short { :too_short } else { :already_steady }
    some(level) => if is_too_short { :at_least(level) } else { :steadied_by(level) }
    none => :never_steady
  }
}
