import ./helpers { line, point, recording_of, stroke_of }
import ./ink { Area, marks }
import ./picture { caught_by }
import ./recording { millisecond }

// A line to the right from 0 to 50 ms, and one down across its middle from 200 to 250 ms.
fn plus_sign() -> Recording {
  recording_of([
    stroke_of(line(0, (0, 50), (10, 0), 11)),
    stroke_of(line(200, (50, 0), (0, 10), 11)),
  ])
}

fn period(from: Int, to: Int) -> Period {
  Period { from: from * millisecond, to: to * millisecond }
}

fn in_area(from: (Int, Int), to: (Int, Int)) -> Selection {
  drawn = plus_sign().strokes.map(stroke => marks(stroke.samples, false))
  caught_by([], drawn, Area.between(point(from.0, from.1), point(to.0, to.1)))
}

test "a period selects the samples in it, from each stroke" {
  selected = during(plus_sign(), period(45, 204))
  expect selected.places().map(place => (place.stroke, place.sample)) == [(0, 9), (0, 10), (1, 0)]
  expect selected.extent(plus_sign()) == period(45, 200)
}

test "a period in a rest selects nothing" {
  expect during(plus_sign(), period(51, 199)).is_empty()
  expect during(plus_sign(), period(51, 199)).extent(plus_sign()) is none
}

test "an area round a crossing finds both times that the pen passed" {
  expect in_area((45, 45), (55, 55)).periods(plus_sign()) == [period(20, 30), period(220, 230)]
}

test "an area between two samples selects them both" {
  expect in_area((12, 45), (18, 55)).periods(plus_sign()) == [period(5, 10)]
  expect in_area((12, 12), (40, 40)).is_empty()
}

test "a range of places can run from one stroke into the next" {
  selected = from_to(plus_sign(), Place { stroke: 0, sample: 8 }, Place { stroke: 1, sample: 1 })
  expect selected.periods(plus_sign()) == [period(40, 50), period(200, 205)]
  expect whole_stroke(plus_sign(), 1).periods(plus_sign()) == [period(200, 250)]
}

expect sample_at(plus_sign(), 13 * millisecond) == Place { stroke: 0, sample: 3 }
expect sample_at(plus_sign(), 120 * millisecond) == Place { stroke: 0, sample: 10 }
expect sample_at(plus_sign(), 130 * millisecond) == Place { stroke: 1, sample: 0 }
expect sample_at(Recording(), 0) is none
