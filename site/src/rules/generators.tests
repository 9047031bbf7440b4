// Ink that's drawn at random, for tests with generated inputs.
// A device may take its samples unevenly, or take them evenly and stamp them late.
import math { tau }
import random
import ./geometry { Point }
import ./helpers { Drawn, stroke_of, traced }
import ./recording { Sample }

pub type Timing = even | taken_unevenly | stamped_late | stamped_by_frame

// What some device reports of a path, at a rate that real ones have.
pub fn reported(
  seconds: F64,
  timing: Timing,
  edit rng: random.Rng,
  path: fn(F64) -> (F64, F64),
) -> List<Sample> {
  interval = [2_000, 5_000, 8_000, 16_000][rng.below(4)]
  var samples = List<Sample>(), taken = 0
  while F64(taken) <= seconds * 1e6 {
    (x, y) = path(F64(taken) / 1e6)
    time = match timing {
      :even | :taken_unevenly => taken
      :stamped_late => taken + rng.below(2_000)
      :stamped_by_frame => taken.ceil_div(16_000) * 16_000
    }

    samples.push(Sample { time, at: Point.from_pixels(x, y), pressure: 5_000 })
    taken += if timing == :taken_unevenly { interval / 2 + rng.below(interval) } else { interval }
  }

  samples
}

// Any size from `low` to `high`, with as many that are under twice `low` as over half of `high`.
pub fn any_size(edit rng: random.Rng, low: F64, high: F64) -> F64 {
  low * (high / low).pow(rng.float())
}

// Lines and arcs at any slant and speed. The hand swings by `shake` pixels each way.
pub fn any_lines(seed: Int, count: Size, shake: F64 = 0.0) -> List<Drawn> {
  var rng = random.new(seed)
  List.filled_by(count, _ => {
    (slant, speed) = (tau * rng.float(), any_size(edit rng, 60.0, 400.0))
    (radius, per_second) = (any_size(edit rng, 150.0, 10_000.0), any_size(edit rng, 6.0, 12.0))
    [
      stroke_of(traced(1500, t => {
        (angle, out) = (slant + speed * t / radius, radius + shake * (per_second * tau * t).sin())
        (out * angle.cos() - radius * slant.cos(), out * angle.sin() - radius * slant.sin())
      })),
    ]
  })
}
