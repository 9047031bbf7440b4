import ./cases { flick }
import ./helpers { traced }

expect Roughness.overall([]) == Roughness {}

test "strokes count by how many samples they have" {
  overall =
    Roughness.overall([Roughness { count: 1, wobble: 4.0, jitter: 2.0 }, Roughness { count: 3 }])
  expect overall == Roughness { count: 4, wobble: 2.0, jitter: 1.0 }
}

test "they count by length instead, if that's rougher" {
  overall = Roughness.overall([
    Roughness { count: 1, wobble: 4.0, jitter: 2.0, length: 10.0 },
    Roughness { count: 99, length: 30.0 },
  ])

  expect overall == Roughness { count: 100, wobble: 2.0, jitter: 1.0, length: 40.0 }
}

fn is_short(samples: [Sample]) -> Bool { Roughness.of_stroke(samples).is_too_short() }

test "a flick of 200 px is too short if under 150 px of it can be judged" {
  expect is_short(flick(pixels: 200.0, per_second: 60)[0].samples)
  expect not is_short(flick(pixels: 200.0)[0].samples)
}

test "a stroke that lasts 0.75 s never is, even if none of it can be judged" {
  expect is_short(traced(745, t => (10.0 * t, 0.0)))
  expect not is_short(traced(750, t => (10.0 * t, 0.0)))
}
