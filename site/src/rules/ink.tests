import ./geometry { farthest }
import ./helpers { line, point, sample }

const reach = 10 * pixel

test "ink is wider where the pen pressed harder, and missing where it didn't press" {
  pressures = [0, 0, 50, 50, 100, 100]
  samples = List.filled_by(6, i => sample(i, i, 0, percent: pressures[i]))
  expect marks(samples, true).map(mark => mark.width) == [0, 0, 220, 380, 540, 700]
}

test "distance is measured from a mark's edge, beside it and past each end" {
  mark = Mark { from: point(0, 0), to: point(30, 40), width: 400 }
  expect mark.distance_to(point(15, 20)) == -200
  expect mark.distance_to(point(23, 14)) == 800
  expect mark.distance_to(point(0, -5)) == 300
  expect mark.distance_to(point(37, 40)) == 500
}

test "ink between two distant samples is theirs, though another line's sample is nearer" {
  fast = marks([sample(0, 0, 100), sample(5, 200, 100)], false)
  slow = marks(line(100, (120, 104), (0, 1), 20), false)
  expect sample_near([fast, slow], point(120, 100), reach) == Place { stroke: 0, sample: 1 }
  expect sample_near([fast, slow], point(80, 100), reach) == Place { stroke: 0, sample: 0 }
  expect sample_near([fast, slow], point(120, 110), reach) == Place { stroke: 1, sample: 6 }
  expect sample_near([fast, slow], point(50, 120), reach) is none
}

test "the edge of a thick line is its own, though a thin line's middle is nearer" {
  thick = marks(line(0, (0, 0), (10, 0), 5, percent: 100), true)
  thin = marks(line(100, (0, 4), (10, 0), 5, percent: 1), true)
  expect sample_near([thick, thin], point(20, 3), reach) == Place { stroke: 0, sample: 2 }
}

test "a dot can be found" {
  expect sample_near([marks([sample(0, 9, 9)], false)], point(10, 10), reach)
    == Place { stroke: 0, sample: 0 }
}

test "a mark crosses an area that it passes through, and not one that it passes by" {
  mark = Mark { from: point(0, 0), to: point(100, 100), width: 100 }
  expect Area.between(point(60, 40), point(40, 45)).is_crossed_by(mark)
  expect not Area.between(point(60, 40), point(50, 45)).is_crossed_by(mark)
  expect not Area.between(point(110, 110), point(120, 120)).is_crossed_by(mark)
}

test "an area is crossed by any mark whose middle it holds" (a: Point, b: Point, corner: Point) {
  if (a.x + b.x) % 2 != 0 or (a.y + b.y) % 2 != 0 { return }
  middle = Point { x: (a.x + b.x) / 2, y: (a.y + b.y) / 2 }
  mark = Mark { from: a, to: b, width: 100 }
  expect Area.between(middle, corner).is_crossed_by(mark) and mark.distance_to(middle) == -50
}

test "a mark right across the range can be measured from any point" (point: Point) {
  (low, high) = (Point { x: -farthest, y: -farthest }, Point { x: farthest, y: farthest })
  distance = Mark { from: low, to: high, width: 0 }.distance_to(point)
  expect (F64(distance) - F64((point.x - point.y).abs()) / 2.0.sqrt()).is_near(0.5, 0.501)
}
