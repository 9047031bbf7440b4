// Where a take's other strokes go on the timeline, once the selected ones are taken out.
import ./dropouts { Break, dropouts, longest_dropout }
import ./ink { Place }
import ./pieces { is_recorded, recorded }
import ./recording { Move, Recording, Time, millisecond }
import ./selection { Selection }

const shortest_meant_break = longest_dropout + millisecond

// The positions of the strokes that have no selected sample.
pub spec fn spared(recording: Recording, selection: Selection) -> [Int] {
  range_list(0, recording.strokes.size).filter(stroke => not selection.touches(stroke))
}

spec fn new_start(recording: Recording, move: Move) -> Int {
  recording.strokes[move.stroke].start() - move.lead
}

// The time from the end of one stroke to the start of a later one, before they make these moves.
spec fn rest_between(recording: Recording, earlier: Move, later: Move) -> Int {
  recording.strokes[later.stroke].start() - recording.strokes[earlier.stroke].end()
}

// They stay as far apart as they were, or else over 80 ms apart. That goes on holding through any
// number of removals, so none can make a brief break of a long one.
spec fn stay_apart(recording: Recording, earlier: Move, later: Move) -> Bool {
  later.lead == earlier.lead
    or (later.lead > earlier.lead
      and rest_between(recording, earlier, later) - (later.lead - earlier.lead) >= 81 * millisecond)
}

// A move for each stroke that stays. Closing up could bring two lines so near in time that the pen
// would be blamed for the break between them, so it leaves each break just too long for that.
pub fn moves_without(recording: Recording, selection: Selection) -> List<Move> {
  claim result.map(move => move.stroke) == spared(recording, selection)
  claim every later in 0..result.size {
    every earlier in 0..later { stay_apart(recording, result[earlier], result[later]) }
  }

  // A stroke keeps its rest after the one before. If that went, it takes the place of the first of
  // those that went in a row, so far as its break can be shortened.
  claim if result.first() is some(first) { new_start(recording, first) == recording.start() }
  claim every i in 1..result.size {
    neighbor = result[i - 1]
    new_start(recording, result[i]) == max(
      new_start(recording, Move { ..neighbor, stroke: neighbor.stroke + 1 }),
      recording.strokes[neighbor.stroke].end()
        - neighbor.lead
        + min(rest_between(recording, neighbor, result[i]), 81 * millisecond),
    )
  }

  var moves = List<Move>()
  for i, stroke in recording.strokes {
    if selection.touches(i) { continue }
    var lead = lead_after(recording, moves, i, stroke.start())
    if moves.last() is some(last) {
      rest = stroke.start() - recording.strokes[last.stroke].end()
      lead = min(lead, last.lead + max(rest - shortest_meant_break, 0))
    }

    moves.push(Move { stroke: i, lead })
  }

  moves
}

pub proof fn no_dropout_is_made_up(recording: Recording, selection: Selection) {
  claim if moves_without(recording, selection) returns moves
      and recording.moved(moves) returns moved
      and dropouts(moved) returns gaps {
    every gap in gaps { was_brief(gap, recording, moves) }
  }
}

// The ink on its two sides was drawn at most 80 ms apart, before it was moved.
spec fn was_brief(gap: Break, recording: Recording, moves: [Move]) -> Bool {
  before = moves.get(gap.last.stroke) else return false
  after = moves.get(gap.next.stroke) else return false
  (last, next) =
    (Place { ..gap.last, stroke: before.stroke }, Place { ..gap.next, stroke: after.stroke })
  is_recorded(recording, last)
    and is_recorded(recording, next)
    and recorded(recording, next).time - recorded(recording, last).time <= 80 * millisecond
}

// How far a stroke that starts at `start` moves up, after these moves. It's at `position` in the
// recording, or else it's the next take's first, and `position` is just past the end.
pub fn lead_after(recording: Recording, moves: [Move], position: Int, start: Time) -> Int {
  (first_gone, lead) = moves.last().map(move => (move.stroke + 1, move.lead)) else (0, 0)
  if first_gone == position { lead } else { lead + start - recording.strokes[first_gone].start() }
}
