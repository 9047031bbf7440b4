// Where a take's other strokes go on the timeline, once the selected ones are taken out.
import ./dropouts { Break, dropouts, longest_dropout }
import ./recording { Move, Recording, Time, millisecond }
import ./selection { Selection }

const shortest_meant_break = longest_dropout + millisecond

// A move for each stroke that stays. Closing up could bring two lines so near in time that the pen
// would be blamed for the break between them, so such a break is left just too long for that.
pub fn moves_without(recording: Recording, selection: Selection) -> List<Move> {
  var moves = closing_up(recording, selection)
  loop {
    made_up =
      dropouts(recording.moved(moves)).filter(gap => duration_before(gap, moves) > longest_dropout)
    if made_up.is_empty() { return moves }
    for gap in made_up {
      delay = min(duration_before(gap, moves), shortest_meant_break) - gap.duration
      for edit move in moves[gap.next.stroke..] { move.lead -= delay }
    }
  }
}

// How long a break between moved strokes lasted before they were moved.
fn duration_before(gap: Break, moves: [Move]) -> Int {
  gap.duration + moves[gap.next.stroke].lead - moves[gap.last.stroke].lead
}

fn closing_up(recording: Recording, selection: Selection) -> List<Move> {
  var moves = List<Move>()
  for i, stroke in recording.strokes {
    if selection.touches(i) { continue }
    moves.push(Move { stroke: i, lead: lead_after(recording, moves, i, stroke.start()) })
  }

  moves
}

// How far a stroke that starts at `start` moves up, after these moves. It's at `position` in the
// recording, or else it's the next take's first, and `position` is just past the end.
pub fn lead_after(recording: Recording, moves: [Move], position: Int, start: Time) -> Int {
  (first_gone, lead) = moves.last().map(move => (move.stroke + 1, move.lead)) else (0, 0)
  if first_gone == position { lead } else { lead + start - recording.strokes[first_gone].start() }
}
