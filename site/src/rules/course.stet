// The steady course that best fits a stretch of samples, by least squares.

// How far one sample of the stretch is from the middle one, in time, and in pixels along and across
// the stretch's chord.
pub data Spot { time: F64, along: F64, across: F64 }

// `height` is how far across from the middle sample the course passes, and `scatter` is the root
// mean square of how far all the samples are from it.
pub data Course { height: F64, scatter: F64 }

// A parabola in time, for an odd number of samples that are taken to be evenly spaced. A hand moves
// smoothly in time, so this follows a bend that tightens or eases.
pub fn parabola(spots: [Spot]) -> Course {
  require spots.size >= 3

  fit(spots, (step, _) => (step, step * step)) else panic("three steps settle a parabola")
}

// The same for samples that were taken unevenly. It's none unless they have three different times.
pub fn stamped_parabola(spots: [Spot]) -> Course? {
  fit(spots, (_, spot) => (spot.time, spot.time * spot.time))
}

// A circle or a straight line, which goes by the samples' places, so the pen's pace may change as
// it likes. It's none if they don't settle one.
pub fn arc(spots: [Spot]) -> Course? {
  fit(spots, (_, spot) => (spot.along, spot.along * spot.along + spot.across * spot.across))
}

// Fits `across = height + slope * p + bend * q`, where `terms` gives p and q for each spot and its
// number of steps from the middle.
fn fit(spots: [Spot], terms: fn(F64, Spot) -> (F64, F64)) -> Course? {
  var p = 0.0, q = 0.0, y = 0.0, pp = 0.0, pq = 0.0, qq = 0.0, py = 0.0, qy = 0.0, yy = 0.0
  for i, spot in spots {
    (first, second) = terms(F64(i - spots.size / 2), spot)
    (p, q, y) = (p + first, q + second, y + spot.across)
    (pp, pq, qq) = (pp + first * first, pq + first * second, qq + second * second)
    (py, qy) = (py + first * spot.across, qy + second * spot.across)
    yy += spot.across * spot.across
  }

  // Measuring each from its mean leaves two equations, for the slope and the bend.
  count = F64(spots.size)
  rounding = 1e-9 * pp * qq
  (pp, pq, qq) = (pp - p * p / count, pq - p * q / count, qq - q * q / count)
  (py, qy, yy) = (py - p * y / count, qy - q * y / count, yy - y * y / count)
  determinant = pp * qq - pq * pq
  if determinant <= rounding { return none }

  (slope, bend) = ((py * qq - qy * pq) / determinant, (qy * pp - py * pq) / determinant)
  Course {
    height: (y - slope * p - bend * q) / count,
    scatter: ((yy - slope * py - bend * qy).abs() / count).sqrt(),
  }
}
