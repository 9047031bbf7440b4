// The ink that samples leave, and the way back from a point of ink to its samples.
import ./geometry { Point, Vector, farthest, pixel }
import ./recording { Sample, full_pressure }

part proofs/ink

const thinnest = 60
const width_step = 40
const width_steps = 16
const even_width = 3 * pixel

pub type Width = Int where 0 <= it <= thinnest + width_step * width_steps

// A short line with round ends. Ink that's 0 wide doesn't show.
pub data Mark { from: Point, to: Point, width: Width }

// Each stroke's marks. Mark i of a stroke is the ink that leads up to its sample i.
pub type Ink = List<List<Mark>>

// Which sample of which stroke, or which mark.
pub data Place { stroke: Int, sample: Int }

pub fn Place.is_before(self, other: Place) -> Bool {
  @stroke < other.stroke or (@stroke == other.stroke and @sample < other.sample)
}

// Widths go up in steps, so that a stroke can be drawn as a few paths.
fn width_for(pressure: Int) -> Width {
  if pressure == 0 {
    0
  } else {
    thinnest + width_step * (pressure * width_steps / full_pressure)
  }
}

pub fn marks(samples: [Sample], has_pressure: Bool) -> List<Mark> {
  claim result.size == samples.size
  claim every i, mark in result {
    mark.from == samples[max(i - 1, 0)].at and mark.to == samples[i].at
  }

  // With pressure, a mark shows if either of its samples pressed at all.
  claim if has_pressure {
    every i, mark in result {
      (mark.width > 0) == (samples[max(i - 1, 0)].pressure > 0 or samples[i].pressure > 0)
    }
  }

  // Whatever a device without pressure reports, its line is even and unbroken.
  claim if not has_pressure {
    every mark in result { mark.width == even_width }
  }

  List.filled_by(samples.size, i => {
    (from, to) = (samples[max(i - 1, 0)], samples[i])
    width = if has_pressure { width_for((from.pressure + to.pressure + 1) / 2) } else { even_width }
    Mark { from: from.at, to: to.at, width }
  })
}

// Whether a line of this width would cover the point, if it had the mark's middle and round ends.
spec fn Mark.would_cover(self, point: Point, width: Int) -> Bool {
  (along, offset, past) = (@from.to(@to), @from.to(point), @to.to(point))
  width >= 0
    and if offset.dot(along) <= 0 {
      4 * offset.dot(offset) <= width * width
    } else if past.dot(along) >= 0 {
      4 * past.dot(past) <= width * width
    } else {
      4 * along.cross(offset) * along.cross(offset) <= width * width * along.dot(along)
    }
}

// How far a point is from the edge of a mark. It's 0 or less for a point that the mark covers.
pub fn Mark.distance_to(self, point: Point) -> Int {
  // The mark would have to grow by just this much on every side to cover the point.
  claim @would_cover(point, @width + 2 * result)
  claim not @would_cover(point, @width + 2 * (result - 1))
  claim never panics

  needed = @width_to_cover(point)
  distance = (needed - @width).ceil_div(2)
  proof wider_covers_more(self, point, needed, @width + 2 * distance)
  distance
}

// How far a point is from the straight line between two others. A mark of no width is just that
// line, and its distance is proved right.
pub fn distance_from_segment(point: Point, from: Point, to: Point) -> Int {
  Mark { from, to, width: 0 }.distance_to(point)
}

fn Mark.width_to_cover(self, point: Point) -> Int {
  claim @would_cover(point, result) and not @would_cover(point, result - 1)

  (along, offset, past) = (@from.to(@to), @from.to(point), @to.to(point))
  if offset.dot(along) <= 0 { return root_above(4 * offset.dot(offset)) }
  if past.dot(along) >= 0 { return root_above(4 * past.dot(past)) }
  proof cross_is_bounded(along, offset)
  root_above(squared_over(2 * along.cross(offset), along.dot(along)))
}

// It's rounded up, and the square may be too large for an Int.
fn squared_over(number: Int, divisor: Int) -> Size {
  proved require divisor > 0 and number * number <= 32 * farthest * farthest * divisor
  claim (result - 1) * divisor < number * number <= result * divisor
  claim never panics

  square = i128(number) * i128(number)
  Int((square + divisor - 1) / divisor)
}

// The square root, rounded up.
fn root_above(square: Int) -> Int {
  require square >= 0
  claim result >= 0 and square <= result * result
  claim result == 0 or (result - 1) * (result - 1) < square

  if square == 0 { 0 } else { (square - 1).isqrt() + 1 }
}

// Nearly every mark is far to the left or right of a point, which is much quicker to tell.
fn Mark.is_far_aside(self, point: Point, reach: Int) -> Bool {
  claim if result { @distance_to(point) > reach }

  gap = max(point.x - max(@from.x, @to.x), min(@from.x, @to.x) - point.x)
  proof gap_needs_width(self, point, gap, @width + 2 * reach)
  prove every wide: Int {
    if wide <= @width + 2 * reach and @would_cover(point, wide) {
      @would_cover(point, @width + 2 * reach)
    }
  } by {
    wider_covers_more(self, point, wide, @width + 2 * reach)
  }

  2 * gap > @width + 2 * reach
}

// The mark that shows nearest to a point, if any is within reach. It goes by marks and not by
// samples, since a fast line's samples are far apart, and the nearest may be another line's.
pub fn mark_near(ink: [List<Mark>], point: Point, reach: Int) -> Place? {
  claim if result is some(place) {
    0 <= place.stroke < ink.size
      and 0 <= place.sample < ink[place.stroke].size
      and ink[place.stroke][place.sample].width > 0
      and ink[place.stroke][place.sample].distance_to(point) <= reach
  }

  // Ink within reach is never missed, and never loses to ink that's farther away.
  claim every stroke in ink {
    every mark in stroke {
      if mark.width > 0 and mark.distance_to(point) <= reach {
        result is some(place)
          and ink[place.stroke][place.sample].distance_to(point) <= mark.distance_to(point)
      }
    }
  }

  var nearest: Place? = none
  var least = reach
  for stroke, row in ink {
    invariant is_best_so_far(ink, nearest, point, least, reach)

    for sample, mark in row {
      if mark.is_far_aside(point, least) { continue }
      distance = mark.distance_to(point)
      if mark.width > 0 and distance <= least {
        nearest = Place { stroke, sample }
        least = distance
      }
    }
  }

  nearest
}

// `least` is the distance to the mark that has been found, or the reach until one is.
spec fn is_best_so_far(
  ink: [List<Mark>],
  nearest: Place?,
  point: Point,
  least: Int,
  reach: Int,
) -> Bool {
  place = nearest else return least == reach
  least <= reach
    and 0 <= place.stroke < ink.size
    and 0 <= place.sample < ink[place.stroke].size
    and ink[place.stroke][place.sample].width > 0
    and ink[place.stroke][place.sample].distance_to(point) == least
}

// Of the two samples that made the nearest mark, the one that's closer to the point.
pub fn sample_near(ink: [List<Mark>], point: Point, reach: Int) -> Place? {
  claim (result is none) == (mark_near(ink, point, reach) is none)
  claim if result is some(place) and mark_near(ink, point, reach) is some(mark) {
    place == nearer_end(ink, mark, point)
  }

  place = try mark_near(ink, point, reach)
  mark = ink[place.stroke][place.sample]
  (to_start, to_end) = (point.to(mark.from), point.to(mark.to))
  is_nearer_start = to_start.dot(to_start) < to_end.dot(to_end)
  if is_nearer_start { Place { ..place, sample: max(place.sample - 1, 0) } } else { place }
}

// The sample that a mark leads up to, unless the point is in the half that's nearer the one before.
pub spec fn nearer_end(ink: [List<Mark>], place: Place, point: Point) -> Place {
  require 0 <= place.stroke < ink.size and 0 <= place.sample < ink[place.stroke].size

  mark = ink[place.stroke][place.sample]
  along = mark.from.to(mark.to)
  is_in_first_half = 2 * mark.from.to(point).dot(along) < along.dot(along)
  if is_in_first_half and place.sample > 0 {
    Place { ..place, sample: place.sample - 1 }
  } else {
    place
  }
}

pub data Area { left: Int, top: Int, right: Int, bottom: Int }

pub fn Area.between(a: Point, b: Point) -> Area {
  Area { left: min(a.x, b.x), top: min(a.y, b.y), right: max(a.x, b.x), bottom: max(a.y, b.y) }
}

pub fn Area.holds(self, point: Point) -> Bool {
  @left <= point.x <= @right and @top <= point.y <= @bottom
}

// Whether the middle line of a mark passes through the area.
pub fn Area.is_crossed_by(self, mark: Mark) -> Bool {
  span = Area.between(mark.from, mark.to)
  if span.right < @left or @right < span.left or span.bottom < @top or @bottom < span.top {
    return false
  }

  along = mark.from.to(mark.to)
  corners = [(@left, @top), (@right, @top), (@left, @bottom), (@right, @bottom)]
  sides = corners.map(((x, y)) => along.x * (y - mark.from.y) - along.y * (x - mark.from.x))
  sides.any(side => side <= 0) and sides.any(side => side >= 0)
}
