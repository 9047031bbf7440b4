// Ink that's drawn at random, for tests with generated inputs.
// A device may take its samples unevenly, or take them evenly and stamp them late.
import math { tau }
import random
import ./geometry { Point }
import ./helpers { Drawn, on_circle, stroke_of, traced, wave }
import ./recording { Sample }

pub type Timing = even | taken_unevenly | stamped_late | stamped_by_frame

// What some device reports of a path, at a rate that real ones have.
pub fn reported(
  seconds: F64,
  timing: Timing,
  edit rng: random.Rng,
  path: fn(F64) -> (F64, F64),
) -> List<Sample> {
  interval = [2_000, 5_000, 8_000, 16_000][rng.below(4)]
  var samples = List<Sample>(), taken = 0
  while F64(taken) <= seconds * 1e6 {
    (x, y) = path(F64(taken) / 1e6)
    time = match timing {
      :even | :taken_unevenly => taken
      :stamped_late => taken + rng.below(2_000)
      :stamped_by_frame => taken.ceil_div(16_000) * 16_000
    }

    samples.push(Sample { time, at: Point.from_pixels(x, y), pressure: 5_000 })
    taken += if timing == :taken_unevenly { interval / 2 + rng.below(interval) } else { interval }
  }

  samples
}

// Any size from `low` to `high`, with as many that are under twice `low` as over half of `high`.
pub fn any_size(edit rng: random.Rng, low: F64, high: F64) -> F64 {
  low * (high / low).pow(rng.float())
}

// Part of a circle, from `start` turns round it. A wide one is as good as straight, at any slant.
pub data Arc { radius: F64, start: F64 }

pub fn any_arc(edit rng: random.Rng, tightest: F64, widest: F64 = 10_000.0) -> Arc {
  Arc { radius: any_size(edit rng, tightest, widest), start: rng.float() }
}

// Where a pen is that has `gone` along it and strayed `aside`, both in pixels.
pub fn Arc.at(self, gone: F64, aside: F64) -> (F64, F64) {
  on_circle(@radius + aside, @start + gone / (tau * @radius))
}

// A path as a sensor reports it, with noise in x and y whose standard deviation is `noise`.
pub fn reported_noisily(
  seconds: F64,
  timing: Timing,
  noise: F64,
  edit rng: random.Rng,
  path: fn(F64) -> (F64, F64),
) -> List<Sample> {
  var sensor = random.new(rng.below(1_000_000))
  reported(seconds, timing, edit rng, t => {
    (x, y) = path(t)
    (x + noise * sensor.normal(), y + noise * sensor.normal())
  })
}

// Arcs at any speed. The hand swings by `shake` pixels each way.
pub fn any_lines(seed: Int, count: Size, shake: F64 = 0.0) -> List<Drawn> {
  var rng = random.new(seed)
  List.filled_by(count, _ => {
    (arc, speed) = (any_arc(edit rng, 150.0), any_size(edit rng, 60.0, 400.0))
    per_second = any_size(edit rng, 6.0, 12.0)
    [stroke_of(traced(1500, t => arc.at(speed * t, wave(shake, per_second, t))))]
  })
}

// It draws the same arc again and again, since its `seed` settles that and how often the pen
// reports.
pub data Hand { seed: Int, timing: Timing, speed: F64 }

pub fn any_hand(edit rng: random.Rng, timing: Timing, slowest: F64, fastest: F64) -> Hand {
  Hand { seed: rng.below(1_000_000), timing, speed: any_size(edit rng, slowest, fastest) }
}

// It strays to one side by `aside` at each moment.
pub fn Hand.draw(self, seconds: F64, aside: fn(F64) -> F64) -> List<Sample> {
  var rng = random.new(@seed)
  arc = any_arc(edit rng, 200.0)
  reported(seconds, @timing, edit rng, t => arc.at(@speed * t, aside(t)))
}

// Five seconds of a line that strays for just one of them.
pub fn Hand.draw_with_burst(self, start: F64, aside: fn(F64) -> F64) -> List<Sample> {
  @draw(5.0, t => if start <= t <= start + 1.0 { aside(t) } else { 0.0 })
}
