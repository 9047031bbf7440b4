// Builds strokes for tests, in pixels, milliseconds and percent.
import math { tau }
import random
import ./geometry { Point }
import ./recording { Device, Recording, Sample, Stroke, millisecond }
import ./session_file { write_stroke }

pub fn point(x: Int, y: Int) -> Point { Point.from_pixels(F64(x), F64(y)) }

pub fn sample(ms: Int, x: Int, y: Int, percent: Int = 50) -> Sample {
  Sample { time: ms * millisecond, at: point(x, y), pressure: percent * 100 }
}

// A straight line at a steady speed, with a sample every 5 ms.
pub fn line(
  ms: Int,
  from: (Int, Int),
  step: (Int, Int),
  count: Int,
  percent: Int = 50,
) -> List<Sample> {
  List.filled_by(
    count,
    i => sample(ms + 5 * i, from.0 + step.0 * i, from.1 + step.1 * i, percent: percent),
  )
}

// The same line with a pressure of its own for each sample.
pub fn pressed(ms: Int, percents: [Int], from: (Int, Int) = (0, 0)) -> List<Sample> {
  List.filled_by(
    percents.size,
    i => sample(ms + 5 * i, from.0 + 2 * i, from.1, percent: percents[i]),
  )
}

// Two seconds of a path, which gives the pen's position at each moment, in seconds.
pub fn along(path: fn(F64) -> (F64, F64), per_second: Int = 200) -> List<Sample> {
  List.filled_by(2 * per_second, i => {
    (x, y) = path(F64(i) / F64(per_second))
    Sample {
      time: i * 1000 * millisecond / per_second,
      at: Point.from_pixels(x, y),
      pressure: 5_000,
    }
  })
}

// A pen that follows a path for this long, with a sample every 5 ms, as its pressure rises from 40%
// to 60%. The path gives its position at each moment, in seconds.
pub fn traced(ms: Int, path: fn(F64) -> (F64, F64)) -> List<Sample> {
  List.filled_by(ms / 5 + 1, i => {
    (x, y) = path(F64(5 * i) / 1000.0)
    Sample {
      time: 5 * i * millisecond,
      at: Point.from_pixels(x, y),
      pressure: 4_000 + 2_000 * 5 * i / ms,
    }
  })
}

// Five seconds of a level line, 500 px long. The hand swings by `shake` pixels each way, eight
// times a second, and the pen adds normal noise whose standard deviation is `noise`.
pub fn long_line(
  shake: F64 = 0.0,
  noise: F64 = 0.0,
  y: F64 = 250.0,
  seed: Int = 1,
) -> List<Sample> {
  var rng = random.new(seed)
  traced(5000, t => (100.0 + 100.0 * t, y + shake * (8.0 * tau * t).sin() + noise * rng.normal()))
}

// A device may take its samples unevenly, or take them evenly and stamp them late.
pub type Timing = even | taken_unevenly | stamped_late | stamped_by_frame

// What some device reports of a path, at a rate that real ones have.
pub fn reported(
  seconds: F64,
  timing: Timing,
  edit rng: random.Rng,
  path: fn(F64) -> (F64, F64),
) -> List<Sample> {
  interval = [2_000, 5_000, 8_000, 16_000][rng.below(4)]
  var samples = List<Sample>(), taken = 0
  while F64(taken) <= seconds * 1e6 {
    (x, y) = path(F64(taken) / 1e6)
    time = match timing {
      :even | :taken_unevenly => taken
      :stamped_late => taken + rng.below(2_000)
      :stamped_by_frame => taken.ceil_div(16_000) * 16_000
    }

    samples.push(Sample { time, at: Point.from_pixels(x, y), pressure: 5_000 })
    taken += if timing == :taken_unevenly { interval / 2 + rng.below(interval) } else { interval }
  }

  samples
}

// Any size from `low` to `high`, with as many that are under twice `low` as over half of `high`.
pub fn any_size(edit rng: random.Rng, low: F64, high: F64) -> F64 {
  low * (high / low).pow(rng.float())
}

// A point on a circle round the middle of the paper.
pub fn on_circle(radius: F64, turns: F64) -> (F64, F64) {
  (500.0 + radius * (tau * turns).cos(), 250.0 + radius * (tau * turns).sin())
}

pub fn stroke_of(samples: [Sample], device: Device = :pen) -> Stroke {
  Stroke.of(device, samples) else panic("the samples are in order")
}

// The stroke that these samples make if they start this much later.
pub fn drawn_at(ms: Int, samples: [Sample], drawn_with: Device) -> Stroke {
  stroke_of(
    samples.map(it => Sample { ..it, time: it.time + ms * millisecond }),
    device: drawn_with,
  )
}

pub fn recording_of(strokes: [Stroke]) -> Recording {
  var built = Recording()
  for stroke in strokes {
    if not built.add(stroke) { panic("the strokes are in order") }
  }

  built
}

// A file as it was saved before there were takes.
pub fn write_recording(recording: Recording) -> Text {
  `{"format":"pen-strokes-1","strokes":[` + recording.strokes.map(write_stroke).join(",") + "]}"
}
