// A mouse, or a tablet in mouse mode, moves in whole pixels of the screen. How large those are on
// the paper depends on the size that it showed at, which only the samples can tell.
import ./geometry { Vector, pixel }
import ./recording { Sample }

// Finer steps than this can't make a line ragged.
const finest_step = pixel / 5

// Positions are rounded as they're recorded, so two equal changes of pace can be this far apart.
const rounding = 4

// The size of the steps in pixels, if the samples come in whole ones. One move in ten may be
// otherwise, as a press and a lift can be.
pub fn step_of(samples: [Sample]) -> F64? {
  moves = List.filled_by(max(samples.size - 1, 0), i => samples[i].at.to(samples[i + 1].at))
  step = try least_change(moves)
  lengths = moves.flat_map(move => [move.x.abs(), move.y.abs()]).filter(length => length > 1)
  whole = lengths.count(length => {
    // Rounding may put the move out by a hundredth of a pixel, and each of its steps too.
    steps = max((F64(length) / step).round(), 1.0)
    F64(length).is_near(steps * step, 1.0 + steps)
  })

  if 10 * whole >= 9 * lengths.size { step / F64(pixel) } else { none }
}

// A quick line never moves by just one step, but one move often differs from the next by one.
fn least_change(moves: [Vector]) -> F64? {
  var changes = List<Int>()
  for i in 1..moves.size {
    for change in [moves[i].x - moves[i - 1].x, moves[i].y - moves[i - 1].y] {
      if change.abs() >= finest_step { changes.push(change.abs()) }
    }
  }

  changes.sort()
  least = try changes.get(changes.size / 10)
  alike = changes.filter(change => (change - least).abs() <= rounding)
  F64(alike.sum()) / F64(alike.size)
}
