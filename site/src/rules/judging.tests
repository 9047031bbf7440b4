// What the rules say of some strokes from one pen. These try no smoothing, so they're far quicker
// than an Analysis.
import ./baseline { Baseline }
import ./comparison { Change, Side, change_in }
import ./diagnosis { Diagnosis, Suspect, clues }
import ./reading { Reading }
import ./recording { Sample }
import ./wobble { wobbles }

pub fn reading_of(strokes: [List<Sample>]) -> Reading {
  drawn = strokes.map(samples => Baseline.of(samples, wobbles(samples)))
  Reading.of(drawn, drawn.map(it => it.roughness))
}

pub fn is_short(samples: [Sample]) -> Bool { reading_of([samples.list()]).is_too_short() }

pub fn blamed(strokes: [List<Sample>]) -> List<Suspect> {
  clues(reading_of(strokes), []).map(clue => clue.suspect())
}

pub fn side_of(strokes: [List<Sample>]) -> Side {
  reading = reading_of(strokes)
  diagnosis = Diagnosis { device: :pen, reading, clues: clues(reading, []), lines: [] }
  Side { diagnosis, has_pressure: false, step: none }
}

pub fn tremor_change(before: [List<Sample>], after: [List<Sample>]) -> Change {
  change_in(:tremor, side_of(before), side_of(after))
}
