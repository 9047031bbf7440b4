// The lines that takes are tested with. A line is a list of strokes that starts at 0 s.
import math { pi, tau }
import random
import ./geometry { Point, pixel, to_pixels }
import ./helpers { any_size, stroke_of, traced }
import ./recording { Device, Sample, Stroke, millisecond }
import ./takes { Takes }

pub type Drawn = List<Stroke>

// 400 px to the right in 2 s, as its pressure rises from 40% to 60%.
fn level(shake: F64 = 0.0, noise: F64 = 0.0, seed: Int = 0) -> List<Sample> {
  var rng = random.new(seed)
  traced(
    2000,
    t => (100.0 + 200.0 * t, 50.0 + shake * (8.0 * tau * t).sin() + noise * rng.normal()),
  )
}

pub fn plain(shake: F64 = 0.0, device: Device = :pen) -> Drawn {
  [stroke_of(level(shake: shake), device: device)]
}

pub fn noisy(seed: Int) -> Drawn { [stroke_of(level(noise: 2.0, seed: seed))] }

// Its pressure is stuck from 0.5 s to 1 s.
pub fn blobbed(percent: Int = 100) -> Drawn {
  var samples = level()
  for i in 100..=200 { samples[i].pressure = 100 * percent }
  [stroke_of(samples)]
}

pub fn always_full() -> Drawn {
  [stroke_of(level().map(it => Sample { ..it, pressure: 10_000 }))]
}

// It then flicks straight down, in 40 ms.
pub fn hooked(shake: F64 = 0.0, pixels: Int = 10) -> Drawn {
  var samples = level(shake: shake)
  corner = samples[samples.size - 1]
  for i in 1..=8 {
    var next = corner
    next.time += 5 * i * millisecond
    next.at.y += pixels * pixel * i / 8
    samples.push(next)
  }

  [stroke_of(samples)]
}

// It has a gap of 30 ms halfway along.
pub fn broken() -> Drawn { [stroke_of(level()[..198]), stroke_of(level()[203..])] }

pub fn dot() -> Drawn { [stroke_of(level()[..1])] }

// It also drops 40 px, evenly along its length.
pub fn sloped(shake: F64 = 0.0) -> Drawn {
  [
    stroke_of(
      traced(2000, t => (100.0 + 200.0 * t, 50.0 + 20.0 * t + shake * (8.0 * tau * t).sin()))
    ),
  ]
}

pub fn repeated(count: Size, line: Drawn) -> List<Drawn> { List.filled(count, line) }

// Level lines at y = 100, 200 and so on, once they're laid out. `aside` is added to y, and is given
// the time in seconds from the line's start.
pub fn level_lines(
  ms: Int,
  aside: fn(F64) -> F64,
  count: Size = 3,
  speed: F64 = 100.0,
  per_second: Int = 200,
) -> List<Drawn> {
  last = ms * per_second / 1000
  List.filled_by(count, number => {
    samples = List.filled_by(last + 1, i => {
      t = F64(i) / F64(per_second)
      Sample {
        time: i * 1000 * millisecond / per_second,
        at: Point.from_pixels(100.0 + speed * t, 100.0 + 94.0 * F64(number) + aside(t)),
        pressure: 4_000 + 2_000 * i / last,
      }
    })

    [stroke_of(samples)]
  })
}

pub fn wave(pixels: F64, per_second: F64, t: F64) -> F64 { pixels * (tau * per_second * t).sin() }

// A slight arc of 0.15 s, which speeds up and slows down.
pub fn flick(pixels: F64 = 100.0, per_second: Int = 200) -> Drawn {
  last = 150 * per_second / 1000
  samples = List.filled_by(last + 1, i => {
    gone = (1.0 - (pi * F64(i) / F64(last)).cos()) / 2.0
    Sample {
      time: i * 1000 * millisecond / per_second,
      at: Point.from_pixels(100.0 + pixels * gone, 400.0 + 10.0 * (pi * gone).sin()),
      pressure: 4_000 + 2_000 * i / last,
    }
  })

  [stroke_of(samples)]
}

// Level strokes that go 50 px in 0.25 s.
pub fn dashes(aside: fn(F64) -> F64, count: Size = 20) -> List<Drawn> {
  List.filled_by(count, _ => [stroke_of(traced(250, t => (100.0 + 200.0 * t, 300.0 + aside(t))))])
}

// The pen lifts for the last 20 ms of every 200 ms.
pub fn skipping(lines: [Drawn]) -> List<Drawn> {
  lines.map(line => {
    samples = line[0].samples
    List.filled_by(samples.size / 40, i => stroke_of(samples[40 * i..40 * i + 37]))
  })
}

// Lines and arcs at any slant and speed. The hand swings by `shake` pixels each way.
pub fn any_lines(seed: Int, count: Size, shake: F64 = 0.0) -> List<Drawn> {
  var rng = random.new(seed)
  List.filled_by(count, _ => {
    (slant, speed) = (tau * rng.float(), any_size(edit rng, 60.0, 400.0))
    (radius, per_second) = (any_size(edit rng, 150.0, 10_000.0), any_size(edit rng, 6.0, 12.0))
    [
      stroke_of(traced(1500, t => {
        (angle, out) = (slant + speed * t / radius, radius + shake * (per_second * tau * t).sin())
        (out * angle.cos() - radius * slant.cos(), out * angle.sin() - radius * slant.sin())
      })),
    ]
  })
}

// The same lines from a worse pen, which reports each x and y as somewhere else.
fn misplaced(lines: [Drawn], place: fn(F64, F64) -> (F64, F64)) -> List<Drawn> {
  lines.map(line => line.map(stroke => {
    samples = stroke.samples.map(sample => {
      (x, y) = place(to_pixels(sample.at.x), to_pixels(sample.at.y))
      Sample { ..sample, at: Point.from_pixels(x, y) }
    })

    stroke_of(samples, device: stroke.device)
  }))
}

// Each y gets a random error, whose standard deviation is `noise`.
pub fn with_noise(lines: [Drawn], noise: F64, seed: Int = 1) -> List<Drawn> {
  var rng = random.new(seed)
  misplaced(lines, (x, y) => (x, y + noise * rng.normal()))
}

pub fn in_steps(lines: [Drawn], step: F64 = 1.0) -> List<Drawn> {
  misplaced(lines, (x, y) => (step * (x / step).round(), step * (y / step).round()))
}

// Each line is 6 px below the one before, and starts 0.5 s after it.
pub fn laid_out(lines: [Drawn], start: Int = 0) -> List<Stroke> {
  var strokes = List<Stroke>()
  for number, line in lines {
    delay = strokes.last().map(last => last.end() + 500 * millisecond) else start
    for stroke in line {
      var samples = stroke.samples
      for edit sample in samples {
        sample.time += delay
        sample.at.y += 600 * number
      }

      strokes.push(stroke_of(samples, device: stroke.device))
    }
  }

  strokes
}

pub fn with_takes(strokes: [List<Stroke>]) -> Takes {
  var takes = Takes()
  for number, own in strokes {
    if number > 0 and not takes.start_new() { panic("there's room for a take") }
    for stroke in own {
      if not takes.add(stroke) { panic("the strokes are in order") }
    }
  }

  takes
}

// Each take starts 0.5 s after the one before, and is drawn over the same part of the paper.
pub fn takes_of(tries: [List<Drawn>]) -> Takes {
  var strokes = List<List<Stroke>>()
  for lines in tries {
    end = strokes.last()?.last()?.end()
    strokes.push(laid_out(lines, start: end.map(time => time + 500 * millisecond) else 0))
  }

  with_takes(strokes)
}
