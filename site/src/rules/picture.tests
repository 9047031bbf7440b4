import ./geometry { pixel }
import ./helpers { line, point, pressed, recording_of, stroke_of }

// Goes right from (0, 0) to (200, 0), and then down to (200, 200). Over 100 ms, its preview trails
// by 19 px, so it cuts the corner and stops at (200, 181).
fn corner() -> Recording {
  recording_of([stroke_of(line(0, (0, 0), (2, 0), 101) + line(505, (200, 2), (0, 2), 100))])
}

fn sample_under(x: Int, y: Int) -> Int? {
  (previewed, recorded) = (previewed_layer(corner(), 100), recorded_layer(corner()))
  place_at(previewed, recorded, point(x, y), 12 * pixel)?.sample
}

test "a point leads to the preview if it's on it, and else to the recorded ink that it's on" {
  expect sample_under(101, 0) == 60
  expect sample_under(200, 0) == 100
  expect sample_under(200, 186) == 193
}

test "a point that's on neither leads to the preview if that's in reach" {
  expect sample_under(205, 186) == 200
  expect sample_under(205, 198) == 199
  expect sample_under(214, 100) is none
}

fn boxed(recording: Recording, from: (Int, Int), to: (Int, Int)) -> List<(Int, Int)> {
  area = Area.between(point(from.0, from.1), point(to.0, to.1))
  selected = caught_by(previewed_layer(recording, 100), recorded_layer(recording), area)
  selected.places().map(place => (place.stroke, place.sample))
}

test "a box selects what a stroke's preview stands for, and its recorded ink" {
  expect boxed(corner(), (100, -5), (100, 5)) == [(0, 49), (0, 50), (0, 51), (0, 59), (0, 60)]
  expect boxed(corner(), (195, 191), (205, 191)) == [(0, 195), (0, 196)]
  expect boxed(corner(), (20, 20), (150, 150)) == []
}

// The first line's preview stops at 81 px, and the second's goes on past the box.
test "one stroke's preview doesn't keep a box from another stroke's recorded ink" {
  (short, long) = (line(0, (0, 0), (2, 0), 51), line(500, (0, 10), (2, 0), 101))
  expect boxed(recording_of([stroke_of(short), stroke_of(long)]), (90, -5), (90, 15))
    == [(0, 44), (0, 45), (0, 46), (1, 44), (1, 45), (1, 46), (1, 54), (1, 55)]
}

// The pressure fails from 100 to 118 px, so the preview's gap is 19 px before that.
test "a gap in the preview doesn't keep a box from the recorded ink that shows through it" {
  percents = List.filled_by(100, i => if 50 <= i < 60 { 0 } else { 30 + i % 2 })
  expect boxed(recording_of([stroke_of(pressed(0, percents))]), (90, -5), (90, 5))
    == [(0, 44), (0, 45), (0, 46)]
}

// The claims say nothing of a call that panics, so this tries the ends of the clock and the range.
test "any recording can be pointed at and boxed, at any setting" (
  recording: Recording,
  other: Point,
) {
  window_ms = each(0, 10, 200)
  (previewed, recorded) = (previewed_layer(recording, window_ms), recorded_layer(recording))
  for i, drawn in recorded {
    mark = drawn.last_where(it => it.width > 0) else continue
    expect place_at(previewed, recorded, mark.to, 0) is not none
    expect not caught_by(previewed, recorded, Area.between(mark.to, other)).strokes[i].is_empty()
  }
}

// The blob is from 100 to 110 px, and the preview that crosses it is of samples 19 px further on.
test "a box round a blob selects the blob, though the preview runs through it" {
  percents = List.filled_by(100, i => if 50 <= i <= 55 { 100 } else { 10 + i % 2 })
  selected = boxed(recording_of([stroke_of(pressed(0, percents))]), (99, -5), (111, 5))
  for i in 50..=55 { expect selected.has((0, i)) }
}
