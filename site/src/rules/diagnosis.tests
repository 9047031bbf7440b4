import ./findings { findings_in }
import ./helpers { pressed, recording_of, stroke_of }
import ./recording { Sample }

fn clues_in(strokes: List<List<Sample>>) -> List<Clue> {
  clues(Roughness {}, findings_in(recording_of(strokes.map(samples => stroke_of(samples)))))
}

test "wobble is put down to the hand, the pen or both" {
  expect clues(Roughness { count: 9, wobble: 0.2, jitter: 0.2 }, []) == []
  expect clues(Roughness { count: 9, wobble: 0.5, jitter: 0.0 }, []) == [Clue.tremor(0.5)]
  expect clues(Roughness { count: 9, wobble: 0.5, jitter: 0.45 }, []) == [Clue.jitter(0.45)]
  expect clues(Roughness { count: 9, wobble: 1.0, jitter: 0.7 }, []).map(clue => clue.suspect())
    == [Suspect.hand, Suspect.pen]
}

test "a dropout is put down to settings only if the pen was hardly touching" {
  expect clues_in([pressed(0, [9, 10, 11, 0, 11, 10, 9])]) == [Clue.light_dropouts(1)]
  expect clues_in([pressed(0, [9, 10, 11, 0, 12, 10, 9])]) == [Clue.firm_dropouts(1)]
}

test "a ceiling below full pressure is told apart" {
  (low, full) = ([20, 30] + List.filled(20, 80), [20, 30] + List.filled(20, 100))
  expect clues_in([pressed(0, low), pressed(500, low)]) == [Clue.low_ceilings(2, 8_000)]
  expect clues_in([pressed(0, full), pressed(500, low)]) == [Clue.ceilings(1)]
}
