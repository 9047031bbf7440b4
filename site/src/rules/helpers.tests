// Tools that build samples, strokes and takes for tests, in pixels, milliseconds and percent. Ink
// that's ready-made is in cases.tests, and ink that's drawn at random is in generators.tests.
import math { tau }
import random
import ./geometry { Point, to_pixels }
import ./recording { Device, Recording, Sample, Stroke, millisecond, second }
import ./session_file { write_stroke }
import ./takes { Takes }

pub fn point(x: Int, y: Int) -> Point { Point.from_pixels(F64(x), F64(y)) }

pub fn sample(ms: Int, x: Int, y: Int, percent: Int = 50) -> Sample {
  Sample { time: ms * millisecond, at: point(x, y), pressure: percent * 100 }
}

// A straight line at a steady speed, with a sample every 5 ms.
pub fn line(
  ms: Int,
  from: (Int, Int),
  step: (Int, Int),
  count: Int,
  percent: Int = 50,
) -> List<Sample> {
  List.filled_by(
    count,
    i => sample(ms + 5 * i, from.0 + step.0 * i, from.1 + step.1 * i, percent: percent),
  )
}

// The same line with a pressure of its own for each sample.
pub fn pressed(ms: Int, percents: [Int], from: (Int, Int) = (0, 0)) -> List<Sample> {
  List.filled_by(
    percents.size,
    i => sample(ms + 5 * i, from.0 + 2 * i, from.1, percent: percents[i]),
  )
}

// A pen that follows a path for this long, as its pressure rises from 40% to 60%. The path gives
// its position at each moment, in seconds.
pub fn traced(ms: Int, path: fn(F64) -> (F64, F64), per_second: Int = 200) -> List<Sample> {
  last = ms * per_second / 1000
  List.filled_by(last + 1, i => {
    (x, y) = path(F64(i) / F64(per_second))
    Sample {
      time: i * second / per_second,
      at: Point.from_pixels(x, y),
      pressure: 4_000 + 2_000 * i / last,
    }
  })
}

// A level line that goes right from x = 100, with `aside` added to its y at each moment.
pub fn level_line(
  ms: Int,
  aside: fn(F64) -> F64,
  y: F64 = 100.0,
  speed: F64 = 100.0,
  per_second: Int = 200,
) -> List<Sample> {
  traced(ms, t => (100.0 + speed * t, y + aside(t)), per_second: per_second)
}

pub fn wave(pixels: F64, per_second: F64, t: F64) -> F64 { pixels * (tau * per_second * t).sin() }

// A point on a circle round the middle of the paper.
pub fn on_circle(radius: F64, turns: F64) -> (F64, F64) {
  (500.0 + radius * (tau * turns).cos(), 250.0 + radius * (tau * turns).sin())
}

pub fn stroke_of(samples: [Sample], device: Device = :pen) -> Stroke {
  Stroke.of(device, samples) else panic("the samples are in order")
}

// The stroke that these samples make if they start this much later.
pub fn drawn_at(ms: Int, samples: [Sample], drawn_with: Device) -> Stroke {
  stroke_of(
    samples.map(it => Sample { ..it, time: it.time + ms * millisecond }),
    device: drawn_with,
  )
}

pub fn recording_of(strokes: [Stroke]) -> Recording {
  var built = Recording()
  for stroke in strokes {
    if not built.add(stroke) { panic("the strokes are in order") }
  }

  built
}

// A file as it was saved before there were takes.
pub fn write_recording(recording: Recording) -> Text {
  `{"format":"pen-strokes-1","strokes":[` + recording.strokes.map(write_stroke).join(",") + "]}"
}

// A line is one stroke, or several in a row, and starts at 0 s until it's laid out.
pub type Drawn = List<Stroke>

pub fn repeated(count: Size, line: Drawn) -> List<Drawn> { List.filled(count, line) }

pub fn drawn_by(device: Device, lines: [Drawn]) -> List<Drawn> {
  lines.map(line => line.map(stroke => stroke_of(stroke.samples, device: device)))
}

// The pen lifts for the last 20 ms of every 200 ms.
pub fn skipping(lines: [Drawn]) -> List<Drawn> {
  lines.map(line => {
    samples = line[0].samples
    List.filled_by(samples.size / 40, i => stroke_of(samples[40 * i..40 * i + 37]))
  })
}

// The same lines from a worse pen, which reports each x and y as somewhere else.
fn misplaced(lines: [Drawn], place: fn(F64, F64) -> (F64, F64)) -> List<Drawn> {
  lines.map(line => line.map(stroke => {
    samples = stroke.samples.map(sample => {
      (x, y) = place(to_pixels(sample.at.x), to_pixels(sample.at.y))
      Sample { ..sample, at: Point.from_pixels(x, y) }
    })

    stroke_of(samples, device: stroke.device)
  }))
}

// Each y gets a random error, whose standard deviation is `noise`.
pub fn with_noise(lines: [Drawn], noise: F64, seed: Int = 1) -> List<Drawn> {
  var rng = random.new(seed)
  misplaced(lines, (x, y) => (x, y + noise * rng.normal()))
}

pub fn in_steps(lines: [Drawn], step: F64 = 1.0) -> List<Drawn> {
  misplaced(lines, (x, y) => (step * (x / step).round(), step * (y / step).round()))
}

// Each line is 6 px below the one before, and starts 0.5 s after it.
pub fn laid_out(lines: [Drawn], start: Int = 0) -> List<Stroke> {
  var strokes = List<Stroke>()
  for number, line in lines {
    delay = strokes.last().map(last => last.end() + 500 * millisecond) else start
    for stroke in line {
      var samples = stroke.samples
      for edit sample in samples {
        sample.time += delay
        sample.at.y += 600 * number
      }

      strokes.push(stroke_of(samples, device: stroke.device))
    }
  }

  strokes
}

pub fn with_takes(strokes: [List<Stroke>]) -> Takes {
  var takes = Takes()
  for number, own in strokes {
    if number > 0 and not takes.start_new() { panic("there's room for a take") }
    for stroke in own {
      if not takes.add(stroke) { panic("the strokes are in order") }
    }
  }

  takes
}

// Each take starts 0.5 s after the one before, and is drawn over the same part of the paper.
pub fn takes_of(tries: [List<Drawn>]) -> Takes {
  var strokes = List<List<Stroke>>()
  for lines in tries {
    end = strokes.last()?.last()?.end()
    strokes.push(laid_out(lines, start: end.map(time => time + 500 * millisecond) else 0))
  }

  with_takes(strokes)
}
