// Positions are whole hundredths of a pixel, so that the rules about direction are exact.

pub const pixel = 100
pub const paper_width = 1000 * pixel
pub const paper_height = 500 * pixel

// A stroke may run off the paper, but no screen is this large.
pub const farthest = 50_000 * pixel

pub type Coordinate = Int where -farthest <= it <= farthest
pub type Offset = Int where -2 * farthest <= it <= 2 * farthest

pub data Point { x: Coordinate, y: Coordinate }
pub data Vector { x: Offset, y: Offset }

pub fn Point.from_pixels(x: F64, y: F64) -> Point { Point { x: coordinate(x), y: coordinate(y) } }

fn coordinate(pixels: F64) -> Coordinate {
  (pixels * F64(pixel)).round().to_int_clamped(-farthest, farthest)
}

pub fn to_pixels(hundredths: Int) -> F64 { F64(hundredths) / F64(pixel) }

pub fn Point.to(self, other: Point) -> Vector { Vector { x: other.x - @x, y: other.y - @y } }

pub fn Vector.dot(self, other: Vector) -> Int { @x * other.x + @y * other.y }

pub fn Vector.cross(self, other: Vector) -> Int { @x * other.y - @y * other.x }

pub fn Vector.reaches(self, length: Offset) -> Bool { @dot(self) >= length * length }

pub fn Vector.pixels(self) -> F64 { F64(@dot(self)).sqrt() / F64(pixel) }

// The angle between the two directions, from 0 to 180.
pub fn Vector.degrees_to(self, other: Vector) -> F64 {
  F64(@cross(other).abs()).atan2(F64(@dot(other))).to_degrees()
}

// Whether the two are within 35° of each other, which is the angle whose tangent is 0.7. A vector
// with no length points nowhere.
pub fn Vector.points_along(self, other: Vector) -> Bool {
  @dot(other) > 0 and 10 * @cross(other).abs() <= 7 * @dot(other)
}
