import ./geometry { Point }
import ./helpers { sample }

const rightward = Vector { x: 700, y: 0 }

fn five_at(times_ms: [Int], height: fn(Int) -> Int) -> List<Sample> {
  times_ms.map(ms => sample(ms, ms, height(ms)))
}

test "a sample that's out of line is noise, but only across the heading" {
  five = five_at([0, 5, 10, 15, 20], ms => if ms == 10 { 2 } else { 0 })
  noise = noise_in(five, rightward)
  expect noise.even.abs().is_near(1.434, 0.001) and noise.stamped.is_near(noise.even, 1e-9)
  expect noise_in(five, Vector { x: 0, y: 300 }).even.is_near(0.0, 1e-9)
}

test "a cubic that's sampled unevenly has no noise, going by its stamps" {
  noise = noise_in(five_at([0, 1, 4, 6, 11], ms => ms * ms * ms - 9 * ms), rightward)
  expect noise.even.abs() > 1.0 and noise.stamped.is_near(0.0, 1e-6)
  expect noise.least().is_near(0.0, 1e-6)
}

test "stamps that tie are ignored" {
  var five = five_at([0, 16, 16, 16, 32], _ => 0)
  five[2].at = Point.from_pixels(16.0, 2.0)
  noise = noise_in(five, rightward)
  expect noise.even != 0.0 and noise.stamped == noise.even
}

expect Noise.typical([]).least() == 0.0
