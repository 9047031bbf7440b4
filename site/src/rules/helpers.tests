// Builds strokes for tests, in pixels, milliseconds and percent.
import ./geometry { Point }
import ./recording { Device, Recording, Sample, Stroke, millisecond }

pub fn point(x: Int, y: Int) -> Point { Point.from_pixels(F64(x), F64(y)) }

pub fn sample(ms: Int, x: Int, y: Int, percent: Int = 50) -> Sample {
  Sample { time: ms * millisecond, at: point(x, y), pressure: percent * 100 }
}

// A straight line at a steady speed, with a sample every 5 ms.
pub fn line(
  ms: Int,
  from: (Int, Int),
  step: (Int, Int),
  count: Int,
  percent: Int = 50,
) -> List<Sample> {
  List.filled_by(
    count,
    i => sample(ms + 5 * i, from.0 + step.0 * i, from.1 + step.1 * i, percent: percent),
  )
}

// The same line with a pressure of its own for each sample.
pub fn pressed(ms: Int, percents: [Int], from: (Int, Int) = (0, 0)) -> List<Sample> {
  List.filled_by(
    percents.size,
    i => sample(ms + 5 * i, from.0 + 2 * i, from.1, percent: percents[i]),
  )
}

// Two seconds of a path, which gives the pen's position at each moment, in seconds.
pub fn along(path: fn(F64) -> (F64, F64), per_second: Int = 200) -> List<Sample> {
  List.filled_by(2 * per_second, i => {
    (x, y) = path(F64(i) / F64(per_second))
    Sample {
      time: i * 1000 * millisecond / per_second,
      at: Point.from_pixels(x, y),
      pressure: 5_000,
    }
  })
}

pub fn stroke_of(samples: [Sample], device: Device = :pen) -> Stroke {
  Stroke.of(device, samples) else panic("the samples are in order")
}

pub fn recording_of(strokes: [Stroke]) -> Recording {
  var built = Recording()
  for stroke in strokes {
    if not built.add(stroke) { panic("the strokes are in order") }
  }

  built
}
