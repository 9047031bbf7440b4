// A mouse, or a tablet in mouse mode, moves in whole pixels of the screen. How large those are on
// the paper depends on the size that it showed at, which only the samples can tell.
import ./geometry { Vector, pixel }
import ./recording { Sample }

// Finer steps than this can't make a line ragged.
const finest_step = pixel / 5

// Positions are rounded as they're recorded, so two equal changes of pace can be this far apart.
const rounding = 4

// The size of the steps in pixels, if the samples come in whole ones. One move in ten may be
// otherwise, as a press and a lift can be.
pub fn step_of(samples: [Sample]) -> F64? {
  moves = moves_in(samples)
  step = try least_change(moves)
  if are_whole(lengths_of(moves), step) { step / F64(pixel) } else { none }
}

// Any long move is within rounding of some number of fine steps, so `step_of` can find those in a
// pen's quick line. Changes of pace are short, so they're only whole if the steps are real. This
// leaves out the press and the lift.
pub fn sure_step_of(samples: [Sample]) -> F64? {
  if samples.size < 2 { return none }
  moves = moves_in(samples[1..samples.size - 1])
  least = try least_change(moves)
  (lengths, changes) = (lengths_of(moves), changes_of_pace(moves).filter(it => it > rounding))

  // A lone corner changes x and y once each, and some step would fit any two changes.
  if changes.size <= 2 { return none }

  // A quick line that's sampled unevenly may seldom change its pace by just one step, but some two
  // of its changes will differ by one.
  steps_in_least = least_gap(changes).map(gap => max((least / F64(gap)).round(), 1.0)) else 1.0
  for step in [least, least / steps_in_least] {
    if step >= F64(finest_step) and are_whole(lengths, step) and are_whole(changes, step) {
      return step / F64(pixel)
    }
  }

  none
}

fn moves_in(samples: [Sample]) -> List<Vector> {
  List.filled_by(max(samples.size - 1, 0), i => samples[i].at.to(samples[i + 1].at))
}

fn lengths_of(moves: [Vector]) -> List<Int> {
  moves.flat_map(move => [move.x.abs(), move.y.abs()]).filter(length => length > 1)
}

fn are_whole(lengths: [Int], step: F64) -> Bool {
  whole = lengths.count(length => {
    // Rounding may put a length out by a hundredth of a pixel, and each of its steps too.
    steps = max((F64(length) / step).round(), 1.0)
    F64(length).is_near(steps * step, 1.0 + steps)
  })

  10 * whole >= 9 * lengths.size
}

// A quick line never moves by just one step, but one move often differs from the next by one.
fn least_change(moves: [Vector]) -> F64? {
  var changes = changes_of_pace(moves)
  changes.retain(change => change >= finest_step)
  changes.sort()
  least = try changes.get(changes.size / 10)
  alike = changes.filter(change => (change - least).abs() <= rounding)
  F64(alike.sum()) / F64(alike.size)
}

fn changes_of_pace(moves: [Vector]) -> List<Int> {
  var changes = List<Int>()
  for i in 1..moves.size {
    changes.push((moves[i].x - moves[i - 1].x).abs())
    changes.push((moves[i].y - moves[i - 1].y).abs())
  }

  changes
}

fn least_gap(changes: [Int]) -> Int? {
  sorted = changes.sorted()
  gaps = List.filled_by(max(sorted.size - 1, 0), i => sorted[i + 1] - sorted[i])
  gaps.filter(gap => gap > rounding).min()
}
