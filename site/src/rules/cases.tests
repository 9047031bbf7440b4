// Ready-made ink that several files test with. The tools that build it are in helpers.tests.
import math { pi }
import random
import ./geometry { pixel }
import ./helpers { Drawn, level_line, line, sample, stroke_of, traced, wave }
import ./recording { Device, Sample, Stroke, millisecond }

// A level line, in which the hand swings by `shake` pixels each way, eight times a second, and the
// pen adds normal noise whose standard deviation is `noise`.
pub fn long_line(
  shake: F64 = 0.0,
  noise: F64 = 0.0,
  seed: Int = 1,
  ms: Int = 5000,
  y: F64 = 250.0,
  speed: F64 = 100.0,
) -> List<Sample> {
  var rng = random.new(seed)
  level_line(ms, t => wave(shake, 8.0, t) + noise * rng.normal(), y: y, speed: speed)
}

// The next few cases are all this line, which goes 400 px in 2 s.
fn plain_samples(shake: F64 = 0.0, noise: F64 = 0.0, seed: Int = 1) -> List<Sample> {
  long_line(shake: shake, noise: noise, seed: seed, ms: 2000, y: 50.0, speed: 200.0)
}

pub fn plain(shake: F64 = 0.0, device: Device = :pen) -> Drawn {
  [stroke_of(plain_samples(shake: shake), device: device)]
}

pub fn noisy(seed: Int) -> Drawn { [stroke_of(plain_samples(noise: 2.0, seed: seed))] }

// Its pressure is stuck from 0.5 s to 1 s.
pub fn blobbed(percent: Int = 100) -> Drawn {
  var samples = plain_samples()
  for i in 100..=200 { samples[i].pressure = 100 * percent }
  [stroke_of(samples)]
}

pub fn always_full() -> Drawn {
  [stroke_of(plain_samples().map(it => Sample { ..it, pressure: 10_000 }))]
}

// It then flicks straight down, in 40 ms.
pub fn hooked(shake: F64 = 0.0, pixels: Int = 10) -> Drawn {
  var samples = plain_samples(shake: shake)
  corner = samples[samples.size - 1]
  for i in 1..=8 {
    var next = corner
    next.time += 5 * i * millisecond
    next.at.y += pixels * pixel * i / 8
    samples.push(next)
  }

  [stroke_of(samples)]
}

// It has a gap of 30 ms halfway along.
pub fn broken() -> Drawn {
  [stroke_of(plain_samples()[..198]), stroke_of(plain_samples()[203..])]
}

pub fn dot() -> Drawn { [stroke_of(plain_samples()[..1])] }

// It also drops 40 px, evenly along its length.
pub fn sloped(shake: F64 = 0.0) -> Drawn {
  [stroke_of(level_line(2000, t => 20.0 * t + wave(shake, 8.0, t), y: 50.0, speed: 200.0))]
}

// Level lines at y = 100, 200 and so on, once they're laid out.
pub fn level_lines(
  ms: Int,
  aside: fn(F64) -> F64,
  count: Size = 3,
  speed: F64 = 100.0,
  per_second: Int = 200,
) -> List<Drawn> {
  List.filled_by(count, number => {
    y = 100.0 + 94.0 * F64(number)
    [stroke_of(level_line(ms, aside, y: y, speed: speed, per_second: per_second))]
  })
}

// A slight arc of 0.15 s, which speeds up and slows down.
pub fn flick(pixels: F64 = 100.0, per_second: Int = 200) -> Drawn {
  samples = traced(150, t => {
    gone = (1.0 - (pi * t / 0.15).cos()) / 2.0
    (100.0 + pixels * gone, 400.0 + 10.0 * (pi * gone).sin())
  }, per_second: per_second)

  [stroke_of(samples)]
}

// Level strokes that go 50 px in 0.25 s.
pub fn dashes(aside: fn(F64) -> F64, count: Size = 20) -> List<Drawn> {
  List.filled_by(count, _ => [stroke_of(level_line(250, aside, y: 300.0, speed: 200.0))])
}

// It starts at `ms`, and goes 2 px to the right every 5 ms.
pub fn dash(ms: Int, from: (Int, Int) = (0, 0), count: Int = 3) -> Stroke {
  stroke_of(line(ms, from, (2, 0), count))
}

// Two strokes that cross at (300, 200), each with 101 samples. The first goes right at 800 px/s
// from 0 to 0.5 s, and its pressure climbs by 1% every other sample, from 20% to 70%. The second
// goes down at 400 px/s from 1 to 1.5 s, at a pressure of 40%.
pub fn cross() -> List<Stroke> {
  across = List.filled_by(101, i => sample(5 * i, 100 + 4 * i, 200, percent: 20 + i / 2))
  [stroke_of(across), stroke_of(line(1000, (300, 100), (0, 2), 101, percent: 40))]
}

// 400 samples of a line that shakes 0.8 px to each side, eight times a second. The fit that wobble
// is measured from exaggerates that rate by a fifth, so it peaks at 0.97 px, and its median is
// 0.68.
pub fn shaky() -> List<Stroke> { [stroke_of(long_line(shake: 0.8, ms: 1995, y: 200.0))] }
