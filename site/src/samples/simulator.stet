// A simulated hand and pen, which draw lines with whatever faults they're given.
import math { pi, tau }
import random
import ../rules/geometry { Point }
import ../rules/recording { Device, Sample, Stroke, full_pressure, millisecond }
import ../rules/takes { Name, Takes }
import ./wren { Curve }

const pixels_a_second = 300.0
const shakes_a_second = 8.0
const rest = 200 * millisecond
const hook_samples = 8

// How one take is drawn. The lists say which lines go wrong, by their positions. Tremor and jitter
// are in pixels.
pub data Habits {
  name: Name = "",
  device: Device = :pen,
  tremor: F64 = 0.08,
  jitter: F64 = 0.03,
  hooked: List<Int> = [],
  heavy: List<Int> = [],
  broken: List<Int> = [],
}

// They go into the newest take.
pub fn draw_lines(lines: [Curve], habits: Habits, edit drawn: Takes) {
  var rng = random.new(7)
  for number, line in lines {
    start = drawn.joined().time_after(rest)
    var samples = draw_line(line, start, habits, habits.heavy.has(number), edit rng)
    if habits.hooked.has(number) { add_hook(edit samples) }
    pieces = if habits.broken.has(number) {
      break_in_two(samples, 3 + rng.below(5))
    } else {
      List.filled(1, samples)
    }

    for piece in pieces {
      stroke = Stroke.of(habits.device, piece) else panic("a drawn line is in order")
      if not drawn.add(stroke) { panic("each line begins after the last") }
    }
  }
}

fn draw_line(
  line: Curve,
  start: Int,
  habits: Habits,
  is_heavy: Bool,
  edit rng: random.Rng,
) -> List<Sample> {
  step_ms = if habits.device == :mouse { 8 } else { 5 }
  count = ((0.15 + length(line) / pixels_a_second) * 1000.0).to_int_clamped() / step_ms
  phase = tau * rng.float()
  weight = if is_heavy { 1.2 + 0.2 * rng.float() } else { 0.45 + 0.25 * rng.float() }
  List.filled_by(count + 1, i => {
    share = F64(i) / F64(count)
    shake = shakes_a_second * tau * F64(i * step_ms) / 1000.0 + phase

    // The hand starts slowly, hurries through the middle, and slows again.
    (x, y) = point_on(line, share - 0.6 * (tau * share).sin() / tau)
    shaken_x = x + habits.tremor * shake.sin() + habits.jitter * rng.normal()
    shaken_y = y + habits.tremor * shake.cos() + habits.jitter * rng.normal()
    time = start + i * step_ms * millisecond
    if habits.device == :mouse {
      at = Point.from_pixels(shaken_x.round(), shaken_y.round())
      return Sample { time, at, pressure: full_pressure / 2 }
    }

    force = 0.14 + weight * (pi * share).sin().abs().pow(0.8) * (1.0 + 0.04 * (shake / 3.0).sin())
    pressure = (force * F64(full_pressure)).to_int_clamped(0, full_pressure)
    Sample { time, at: Point.from_pixels(shaken_x, shaken_y), pressure }
  })
}

fn length(line: Curve) -> F64 {
  var total = 0.0
  for i in 1..line.size {
    total += (line[i].0 - line[i - 1].0).hypot(line[i].1 - line[i - 1].1)
  }

  total
}

// The point that's some share of the way along a Catmull-Rom curve through the line's points.
fn point_on(line: Curve, share: F64) -> (F64, F64) {
  position = share * F64(line.size - 1)
  i = position.to_int_clamped(0, line.size - 2)
  (b, c) = (line[i], line[i + 1])
  a = line.get(i - 1) else (2.0 * b.0 - c.0, 2.0 * b.1 - c.1)
  d = line.get(i + 2) else (2.0 * c.0 - b.0, 2.0 * c.1 - b.1)
  t = position - F64(i)
  (between(a.0, b.0, c.0, d.0, t), between(a.1, b.1, c.1, d.1, t))
}

fn between(a: F64, b: F64, c: F64, d: F64, t: F64) -> F64 {
  b + 0.5 * t * (c - a + t * (2.0 * a - 5.0 * b + 4.0 * c - d + t * (3.0 * (b - c) + d - a)))
}

// The hand sets off for its next line before the tip has left the paper.
fn add_hook(edit samples: List<Sample>) {
  end = copy samples[samples.size - 1]
  heading = samples[samples.size - 12].at.to(end.at)
  angle = F64(heading.y).atan2(F64(heading.x))
  for i in 1..=hook_samples {
    (reach, turn) = (150.0 * F64(i), angle + 1.5 + 0.08 * F64(i))
    at = Point {
      x: end.at.x + (reach * turn.cos()).to_int_clamped(),
      y: end.at.y + (reach * turn.sin()).to_int_clamped(),
    }

    samples.push(Sample { ..end, time: end.time + 5 * i * millisecond, at })
  }
}

fn break_in_two(samples: [Sample], lost: Int) -> List<List<Sample>> {
  at = samples.size * 3 / 5
  [samples[..at].list(), samples[at + lost..].list()]
}
