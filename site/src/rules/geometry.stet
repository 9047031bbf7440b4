// Positions are whole hundredths of a pixel, so that the rules about direction are exact.

pub const pixel = 100
pub const paper_width = 1000 * pixel
pub const paper_height = 500 * pixel

// A stroke may run off the paper, but no screen is this large.
pub const farthest = 50_000 * pixel

pub type Coordinate = Int where -farthest <= it <= farthest
pub type Offset = Int where -2 * farthest <= it <= 2 * farthest

pub data Point { x: Coordinate, y: Coordinate }
pub data Vector { x: Offset, y: Offset }

pub fn Point.from_pixels(x: F64, y: F64) -> Point { Point { x: coordinate(x), y: coordinate(y) } }

fn coordinate(pixels: F64) -> Coordinate {
  (pixels * F64(pixel)).round().to_int_clamped(-farthest, farthest)
}

pub fn to_pixels(hundredths: Int) -> F64 { F64(hundredths) / F64(pixel) }

pub fn Point.to(self, other: Point) -> Vector { Vector { x: other.x - @x, y: other.y - @y } }

pub fn Vector.dot(self, other: Vector) -> Int { @x * other.x + @y * other.y }

pub fn Vector.cross(self, other: Vector) -> Int { @x * other.y - @y * other.x }

pub fn Vector.reaches(self, length: Offset) -> Bool { @dot(self) >= length * length }

pub fn Vector.pixels(self) -> F64 { F64(@dot(self)).sqrt() / F64(pixel) }

// How far it goes to the right of `heading`, in pixels. It's 0 if that points nowhere.
pub fn Vector.pixels_right_of(self, heading: Vector) -> F64 {
  if not heading.reaches(1) { return 0.0 }
  F64(heading.cross(self)) / (heading.pixels() * F64(pixel * pixel))
}

// The angle between the two directions, from 0 to 180.
pub fn Vector.degrees_to(self, other: Vector) -> F64 {
  F64(@cross(other).abs()).atan2(F64(@dot(other))).to_degrees()
}

// Whether the two are within 35° of each other, which is the angle whose tangent is 0.7. A vector
// with no length points nowhere.
pub fn Vector.points_along(self, other: Vector) -> Bool {
  @dot(other) > 0 and 10 * @cross(other).abs() <= 7 * @dot(other)
}

// The same rule by the cosine, whose square is 0.67101 at 35° and 0.67265 at 34.9°.
pub proof fn along_is_within_35_degrees(a: Vector, b: Vector) {
  spec dot = a.x * b.x + a.y * b.y
  spec lengths = (a.x * a.x + a.y * a.y) * (b.x * b.x + b.y * b.y)
  claim if a.points_along(b) { dot > 0 and 100_000 * dot * dot >= 67_102 * lengths }
  claim if dot > 0 and 100_000 * dot * dot >= 67_265 * lengths { a.points_along(b) }

  spec cross = a.cross(b).abs()
  prove lengths == dot * dot + cross * cross
  prove if dot > 0 {
    (10 * cross <= 7 * dot) == (100 * cross * cross <= 49 * dot * dot)
  }
}
