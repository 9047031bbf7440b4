// Where a take's other strokes go on the timeline, once the selected ones are taken out.
import ./recording { Move, Recording, Time }
import ./selection { Selection }

// A move for each stroke that stays.
pub fn closing_up(recording: Recording, selection: Selection) -> List<Move> {
  var moves = List<Move>()
  for i, stroke in recording.strokes {
    if selection.touches(i) { continue }
    moves.push(Move { stroke: i, lead: lead_after(recording, moves, i, stroke.start()) })
  }

  moves
}

// How far a stroke that starts at `start` moves up, after these moves. It's at `position` in the
// recording, or else it's the next take's first, and `position` is just past the end.
pub fn lead_after(recording: Recording, moves: [Move], position: Int, start: Time) -> Int {
  (first_gone, lead) = moves.last().map(move => (move.stroke + 1, move.lead)) else (0, 0)
  if first_gone == position { lead } else { lead + start - recording.strokes[first_gone].start() }
}
