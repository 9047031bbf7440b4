import ./helpers { line, sample }

fn vector(x: Int, y: Int) -> Vector { Vector { x: x * pixel, y: y * pixel } }

test "a heading is taken over the 10 px next to its end, and no more" {
  bent = line(0, (0, 0), (2, 0), 11) + line(55, (20, 5), (0, 5), 4)
  expect (heading_at_start(bent), heading_at_end(bent)) == (vector(10, 0), vector(0, 10))
}

test "a shorter line's heading is over all of it, and a dot has none" {
  short = line(0, (0, 0), (1, 1), 4)
  expect (heading_at_start(short), heading_at_end(short)) == (vector(3, 3), vector(3, 3))
  expect heading_at_end([sample(0, 9, 9)]) == vector(0, 0)
}

test "a pen that rests for 500 samples has no heading" {
  (count, expected) = each((499, vector(20, 0)), (500, vector(0, 0)))
  expect heading_at_end([sample(0, 0, 0)] + line(5, (20, 0), (0, 0), count)) == expected
  expect heading_at_start(line(0, (0, 0), (0, 0), count) + [sample(3000, 20, 0)]) == expected
}
