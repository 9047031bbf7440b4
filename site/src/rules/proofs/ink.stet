part of ink

// The geometry behind a mark's distance from a point, and behind which marks a box catches.

proof fn wider_covers_more(mark: Mark, point: Point, thin: Int, thick: Int) {
  require thin <= thick
  claim if mark.would_cover(point, thin) { mark.would_cover(point, thick) }

  spec along = mark.from.to(mark.to)
  if thin >= 0 { keeps_order(thin * thin, thick * thick, along.dot(along)) }
}

// A cross product is at most the product of the two lengths.
proof fn cross_is_bounded(a: Vector, b: Vector) {
  claim a.cross(b) * a.cross(b) <= 8 * farthest * farthest * a.dot(a)

  prove a.dot(a) >= 0 and a.dot(b) * a.dot(b) >= 0 and b.dot(b) <= 8 * farthest * farthest

  keeps_order(b.dot(b), 8 * farthest * farthest, a.dot(a))
}

// The nearest point of a mark is between its ends, so it's no nearer than the gap to their side.
proof fn gap_needs_width(mark: Mark, point: Point, gap: Int, width: Int) {
  require gap == max(point.x - max(mark.from.x, mark.to.x), min(mark.from.x, mark.to.x) - point.x)
  claim if mark.would_cover(point, width) { 2 * gap <= width }

  spec (along, offset) = (mark.from.to(mark.to), mark.from.to(point))
  spec (ahead, aside, length) = (offset.dot(along), along.cross(offset), along.dot(along))
  if gap > 0 and 0 < ahead < length {
    prove offset.x * length == along.x * ahead - along.y * aside
    keeps_order(0, ahead, along.x.abs())
    keeps_order(ahead, length, along.x.abs())
    keeps_order(gap, offset.x - max(along.x, 0), length)
    keeps_order(gap, min(along.x, 0) - offset.x, length)
    gap_is_within(gap, along.y, aside, length, width)
  }
}

proof fn gap_is_within(gap: Int, rise: Int, aside: Int, length: Int, width: Int) {
  require gap > 0 and length > 0 and rise * rise <= length and gap * length <= (rise * aside).abs()
  claim if width >= 0 and 4 * aside * aside <= width * width * length { 2 * gap <= width }

  squares_keep_order(gap * length, rise * aside)

  keeps_order(gap * gap * length, aside * aside, length)
}

// `would_cover` measures to the nearest point of the middle, wherever along it that is. This one is
// `part` out of `whole` of the way.
pub proof fn no_point_is_nearer(mark: Mark, point: Point, width: Size, part: Int, whole: Int) {
  require 0 <= part <= whole and whole > 0

  spec x = whole * (point.x - mark.from.x) - part * (mark.to.x - mark.from.x)
  spec y = whole * (point.y - mark.from.y) - part * (mark.to.y - mark.from.y)
  claim if 4 * (x * x + y * y) <= whole * whole * width * width { mark.would_cover(point, width) }

  spec (along, offset, past) = (mark.from.to(mark.to), mark.from.to(point), mark.to.to(point))
  if offset.dot(along) <= 0 {
    farther_away(offset.x, offset.y, -along.x, -along.y, whole, part)
  } else if past.dot(along) >= 0 {
    farther_away(past.x, past.y, along.x, along.y, whole, whole - part)
  } else {
    across_is_shortest(x, y, along.x, along.y, whole, along.cross(offset), width)
  }
}

// Adding a vector that doesn't point back makes one no shorter.
proof fn farther_away(x: Int, y: Int, dx: Int, dy: Int, scale: Int, steps: Int) {
  require x * dx + y * dy >= 0 and scale >= 0 and steps >= 0

  spec (far_x, far_y) = (scale * x + steps * dx, scale * y + steps * dy)
  claim far_x * far_x + far_y * far_y >= scale * scale * (x * x + y * y)
}

// No vector is shorter than the part of it that's across a line.
proof fn across_is_shortest(x: Int, y: Int, dx: Int, dy: Int, scale: Int, across: Int, width: Int) {
  require dx * y - dy * x == scale * across and scale > 0
  claim if 4 * (x * x + y * y) <= scale * scale * width * width {
    4 * across * across <= width * width * (dx * dx + dy * dy)
  }

  spec (ahead, aside) = (x * dx + y * dy, dx * y - dy * x)

  // This is Pythagoras, along the line and across it.
  prove (x * x + y * y) * (dx * dx + dy * dy) == ahead * ahead + aside * aside
  prove aside * aside == scale * scale * across * across
  keeps_order(4 * (x * x + y * y), scale * scale * width * width, dx * dx + dy * dy)
}

// The area holds the point that's `part` out of `whole` of the way along a mark.
spec fn Area.holds_part(self, mark: Mark, part: Int, whole: Int) -> Bool {
  x = whole * mark.from.x + part * (mark.to.x - mark.from.x)
  y = whole * mark.from.y + part * (mark.to.y - mark.from.y)
  0 <= part <= whole
    and whole > 0
    and whole * @left <= x <= whole * @right
    and whole * @top <= y <= whole * @bottom
}

pub proof fn a_box_catches_all_that_it_holds(area: Area, mark: Mark, part: Int, whole: Int) {
  require area.holds_part(mark, part, whole)
  claim if area.is_crossed_by(mark) returns crossed { crossed }

  spec along = mark.from.to(mark.to)
  spec (left, right) = (area.left - mark.from.x, area.right - mark.from.x)
  spec (top, bottom) = (area.top - mark.from.y, area.bottom - mark.from.y)
  ranges_meet(left, right, along.x, part, whole)
  ranges_meet(top, bottom, along.y, part, whole)
  corner_is_beside(
    along.x,
    along.y,
    if along.y >= 0 { right } else { left },
    if along.x >= 0 { top } else { bottom },
    part,
    whole,
  )
  corner_is_beside(
    along.y,
    along.x,
    if along.x >= 0 { bottom } else { top },
    if along.y >= 0 { left } else { right },
    part,
    whole,
  )
}

proof fn ranges_meet(low: Int, high: Int, step: Int, part: Int, whole: Int) {
  require 0 <= part <= whole and whole > 0 and whole * low <= part * step <= whole * high
  claim low <= max(step, 0) and min(step, 0) <= high
}

proof fn corner_is_beside(dx: Int, dy: Int, x: Int, y: Int, part: Int, whole: Int) {
  require whole > 0
  require if dy >= 0 { part * dx <= whole * x } else { whole * x <= part * dx }
  require if dx >= 0 { whole * y <= part * dy } else { part * dy <= whole * y }
  claim dx * y - dy * x <= 0
}

// A mark that's caught starts in the box, or comes in through one of its sides.
pub proof fn a_box_catches_nothing_else(area: Area, mark: Mark) {
  require area.left <= area.right and area.top <= area.bottom

  spec (x, y) = (mark.from.x, mark.from.y)
  claim if area.is_crossed_by(mark) returns crossed and crossed {
    area.holds_part(mark, 0, 1)
      or area.holds_part(mark, area.left - x, mark.to.x - x)
      or area.holds_part(mark, x - area.right, x - mark.to.x)
      or area.holds_part(mark, area.top - y, mark.to.y - y)
      or area.holds_part(mark, y - area.bottom, y - mark.to.y)
  }

  spec along = mark.from.to(mark.to)
  if area.is_crossed_by(mark) returns crossed and crossed {
    comes_in(area.left - x, area.right - x, area.top - y, area.bottom - y, along.x, along.y)
  }
}

spec fn is_inside(
  left: Int,
  right: Int,
  top: Int,
  bottom: Int,
  dx: Int,
  dy: Int,
  part: Int,
  whole: Int,
) -> Bool {
  0 <= part <= whole
    and whole > 0
    and whole * left <= part * dx <= whole * right
    and whole * top <= part * dy <= whole * bottom
}

proof fn comes_in(left: Int, right: Int, top: Int, bottom: Int, dx: Int, dy: Int) {
  require left <= right and top <= bottom
  require left <= max(dx, 0) and min(dx, 0) <= right and top <= max(dy, 0) and min(dy, 0) <= bottom
  require min(dx * top, dx * bottom) <= max(dy * left, dy * right)
  require max(dx * top, dx * bottom) >= min(dy * left, dy * right)
  claim is_inside(left, right, top, bottom, dx, dy, 0, 1)
    or is_inside(left, right, top, bottom, dx, dy, left, dx)
    or is_inside(left, right, top, bottom, dx, dy, -right, -dx)
    or is_inside(left, right, top, bottom, dx, dy, top, dy)
    or is_inside(left, right, top, bottom, dx, dy, -bottom, -dy)
}

proof fn keeps_order(a: Int, b: Int, factor: Int) {
  claim if factor >= 0 and a <= b { factor * a <= factor * b }
  claim if factor > 0 and a > b { factor * a > factor * b }
}

proof fn squares_keep_order(a: Int, b: Int) {
  require 0 <= a <= b.abs()
  claim a * a <= b * b
}
