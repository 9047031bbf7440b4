expect Point.from_pixels(1.234, -0.5) == Point { x: 123, y: -50 }
expect Vector { x: 300, y: 400 }.pixels() == 5.0
expect Vector { x: 300, y: 400 }.reaches(500) and not Vector { x: 300, y: 400 }.reaches(501)
expect not Vector { x: 0, y: 0 }.points_along(Vector { x: 100, y: 0 })

test "pointing along agrees with the angle" (a: Vector, b: Vector) {
  if a.points_along(b) {
    expect a.degrees_to(b) < 35.0
  } else if a.reaches(1) and b.reaches(1) {
    expect a.degrees_to(b) > 34.9
  }
}
