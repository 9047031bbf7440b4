import math { tau }
import ./cases { dash }
import ./geometry { Point }
import ./helpers { line, pressed, recording_of, sample, stroke_of }
import ./recording { Device, Stroke }

// How many dropouts there are if these samples follow a line that goes right, and ends at (40, 0)
// after 100 ms.
fn count_after(samples: [Sample], device: Device = :pen) -> Int {
  first = stroke_of(line(0, (0, 0), (2, 0), 21))
  dropouts(recording_of([first, stroke_of(samples, device: device)])).size
}

test "a dropout lasts 80 ms at most" {
  expect count_after(line(180, (60, 0), (2, 0), 20)) == 1
  expect count_after(line(181, (60, 0), (2, 0), 20)) == 0
}

test "the line has to go on within 35 degrees" {
  expect count_after(line(120, (48, 0), (10, 7), 20)) == 1
  expect count_after(line(120, (48, 0), (10, -7), 20)) == 1
  expect count_after(line(120, (48, 0), (10, 8), 20)) == 0
  expect count_after(line(120, (48, 0), (-2, 0), 20)) == 0
}

test "quick hatching has no dropouts" {
  expect count_after(line(150, (0, 6), (2, 0), 20)) == 0
  expect count_after(line(150, (40, 6), (2, 0), 20)) == 0
  expect count_after(line(150, (40, 6), (-2, 0), 20)) == 0
}

test "a line may resume just where it stopped" {
  expect count_after(line(110, (40, 0), (2, 0), 20)) == 1
}

test "a dot has no direction, and another device's line is another line" {
  expect count_after([sample(120, 48, 0), sample(125, 49, 0)]) == 0
  expect count_after(line(120, (48, 0), (2, 0), 20), device: :touch) == 0
}

test "it's the direction at the break that counts, and not the whole stroke's" {
  bent = stroke_of(line(0, (0, -200), (0, 10), 20) + line(100, (0, 0), (2, 0), 10))
  going_on = stroke_of(line(160, (24, 0), (2, 0), 10) + line(210, (44, 0), (0, -10), 20))
  expect dropouts(recording_of([bent, going_on])).map(found => found.duration) == [15 * millisecond]
}

test "pressure that falls to nothing for a moment is a dropout" {
  stroke = stroke_of(pressed(0, [0, 30, 31, 32, 33, 0, 0, 35, 34, 33, 0]))
  [found] = dropouts(recording_of([stroke])) else panic("there's one dropout")
  expect (found.last.sample, found.next.sample, found.duration) == (4, 7, 15 * millisecond)
  expect found.is_fade() and found.pressure == 3_500
}

test "a device without pressure has no such dropout" {
  stroke = stroke_of(pressed(0, [50, 50, 50, 0, 0, 50, 50, 50]))
  expect dropouts(recording_of([stroke])).is_empty()
}

test "a break lasts for as long as there's no ink, even if the pen is down" {
  faded = stroke_of(pressed(0, [30, 31, 32] + List.filled(20, 0)))
  next = stroke_of(pressed(120, [30, 31, 32], from: (50, 0)))
  expect dropouts(recording_of([faded, next])).is_empty()
}

// A break that loses some samples, and the ink that follows it. With a sample every 5 ms, it lasts
// from 10 to 80 ms.
data Skip { lost: Lost, kept: Kept, is_lift: Bool }
type Lost = Int where 1 <= it <= 15
type Kept = Int where 1 <= it <= 4

data Sputter { skips: List<Skip>, slant: u8, pace: Pace, is_curved: Bool }
type Pace = Int where 1 <= it <= 20

// The line's sample number `i`. It moves from 0.15 to 3 px each time, and may turn 2° in every 10
// px.
fn Sputter.sample(self, i: Int) -> Sample {
  (gone, start) = (0.15 * F64(@pace * i), tau * F64(@slant) / 256.0)
  at = if @is_curved {
    Point.from_pixels(300.0 * (start + gone / 300.0).cos(), 300.0 * (start + gone / 300.0).sin())
  } else {
    Point.from_pixels(gone * start.cos(), gone * start.sin())
  }

  Sample { time: 5 * i * millisecond, at, pressure: 4_000 + i % 100 }
}

// A line, and then the skips. The last piece of ink has this many more samples. It gives the
// strokes, and the time of the last ink before each break.
fn Sputter.draw(self, more: Int) -> (List<Stroke>, List<Int>) {
  var strokes = List<Stroke>(), times = List<Int>()
  var samples = List.filled_by(100, i => @sample(i)), next = 100
  for skip in @skips {
    times.push(@sample(next - 1).time)
    if skip.is_lift {
      strokes.push(stroke_of(replace(edit samples, [])))
    } else {
      samples.append(List.filled_by(skip.lost, i => Sample { ..@sample(next + i), pressure: 0 }))
    }

    samples.append(List.filled_by(skip.kept, i => @sample(next + skip.lost + i)))
    next += skip.lost + skip.kept
  }

  samples.append(List.filled_by(more, i => @sample(next + i)))
  strokes.push(stroke_of(samples))
  (strokes, times)
}

fn dropout_times(strokes: [Stroke]) -> List<Int> {
  dropouts(recording_of(strokes)).map(it => strokes[it.last.stroke].samples[it.last.sample].time)
}

test "every brief break in a line that goes on is a dropout, however little ink is between" (
  sputter: Sputter,
) {
  (strokes, times) = sputter.draw(100)
  expect dropout_times(strokes) == times
}

test "specks make no dropout unless a line follows them soon, and goes the same way" (
  sputter: Sputter,
) {
  specks = Sputter { ..sputter, skips: sputter.skips.map(skip => Skip { ..skip, kept: 1 }) }
  (strokes, _) = specks.draw(0)
  last = strokes[strokes.size - 1].end() / (5 * millisecond)
  late = List.filled_by(100, i => specks.sample(last + 17 + i))
  back = List.filled_by(100, i => Sample {
    ..specks.sample(last + 4 + i),
    at: specks.sample(last + 4 - i).at,
  })

  expect dropout_times(strokes) == []
  expect dropout_times(strokes + [stroke_of(late)]) == []
  expect dropout_times(strokes + [stroke_of(back)]) == []
}

test "sixty breaks in a row round a bend are sixty dropouts" {
  skips = List.filled(60, Skip { lost: 3, kept: 1, is_lift: true })
  (strokes, _) = Sputter { skips, slant: 0, pace: 20, is_curved: true }.draw(100)
  expect dropout_times(strokes).size == 60
}

fn speck(ms: Int, x: Int, y: Int = 0, device: Device = :pen) -> Stroke {
  stroke_of([sample(ms, x, y)], device: device)
}

// Four dashes, with two specks between the middle two. It gives the dropouts' times in ms.
fn with_second_speck(second: Stroke) -> List<Int> {
  strokes = [
    dash(0, count: 10),
    dash(65, from: (26, 0), count: 10),
    speck(130, 55),
    second,
    dash(220, from: (80, 0), count: 10),
    dash(285, from: (106, 0), count: 10),
  ]
  dropout_times(strokes).map(time => time / millisecond)
}

test "one bad break among specks rules out theirs, and no others" {
  expect with_second_speck(speck(210, 70)) == [45, 110, 130, 210, 265]
  expect with_second_speck(speck(211, 70)) == [45, 265]
  expect with_second_speck(speck(210, 60, y: 30)) == [45, 265]
  expect with_second_speck(speck(210, 70, device: :touch)) == [45, 265]
}

test "a stroke that leaves no ink is part of the break round it" {
  (first, hovering) = (pressed(0, [30, 31, 32]), pressed(15, [0, 0], from: (6, 0)))
  strokes = [first, hovering, pressed(30, [30, 31, 32], from: (12, 0))].map(it => stroke_of(it))
  [found] = dropouts(recording_of(strokes)) else panic("there's one dropout")
  expect (found.last.stroke, found.next.stroke, found.duration) == (0, 2, 20 * millisecond)
}

expect dropouts(Recording()) == []
