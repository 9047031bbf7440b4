// One take's recording, with its measurements. Each stroke is measured once, as it's added, so
// lifting the pen stays quick however long the take gets.
import ./recording { Move, Recording, Stroke }
import ./study { Study }

pub type Analysis { pub readonly recording: Recording, pub readonly studies: List<Study> }
  claim @studies.size == @recording.strokes.size
  // What's kept for a stroke is what measuring its own samples gives. They're timed from its start,
  // so it stays true when the stroke is moved.
  claim every i, stroke in @recording.strokes {
    identical(@studies[i], Study.of(stroke.from_zero()))
  }
  // These are its preview's lags too, as `moving_keeps_the_lag` shows.
  claim every i, stroke in @recording.strokes { @studies[i].has_lags_of(stroke.from_zero()) }

pub fn Analysis.new() -> Analysis { Analysis { recording: Recording(), studies: [] } }

pub fn Analysis.of(recording: Recording) -> Analysis {
  // Measuring and trying the stabilizer leave every recorded sample as it was.
  claim result.recording == recording

  Analysis { recording, studies: recording.strokes.map(stroke => Study.of(stroke.from_zero())) }
}

// Returns false for a stroke that begins before the last one ended.
pub fn Analysis.add(edit self, stroke: Stroke) -> Bool {
  claim result == (stroke.start() >= old @recording.end())
  claim @recording.strokes
    == if result { old @recording.strokes + [stroke] } else { old @recording.strokes }

  if not @recording.add(stroke) { return false }
  @studies.push(Study.of(stroke.from_zero()))
  true
}

// Just the strokes that have a move, each at its new time. None has to be measured again.
pub fn Analysis.moved(self, moves: [Move]) -> Analysis {
  claim result.recording == @recording.moved(moves)
  claim identical(result.studies, moves.map(move => @studies[move.stroke]))

  Analysis { recording: @recording.moved(moves), studies: moves.map(move => @studies[move.stroke]) }
}

pub fn Analysis.earlier_by(self, lead: Int) -> Analysis {
  claim result.is_earlier_copy(self, lead)

  @moved(List.filled_by(@studies.size, stroke => Move { stroke, lead }))
}

// It has all of the other's strokes, each this much earlier, and the very same measurements.
pub spec fn Analysis.is_earlier_copy(self, other: Analysis, lead: Int) -> Bool {
  identical(@studies, other.studies)
    and @recording.strokes.size == other.recording.strokes.size
    and every i, stroke in @recording.strokes {
      stroke.is_earlier_copy(other.recording.strokes[i], lead)
    }
}
