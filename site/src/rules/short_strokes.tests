import ./baseline { Baseline, is_over_a_tenth_short }
import ./cases { flick }
import ./helpers { traced }
import ./wobble { wobbles }

fn is_short(samples: [Sample]) -> Bool {
  is_over_a_tenth_short([Baseline.of(samples, wobbles(samples))])
}

test "a flick of 200 px is too short if under 150 px of it can be judged" {
  expect is_short(flick(pixels: 200.0, per_second: 60)[0].samples)
  expect not is_short(flick(pixels: 200.0)[0].samples)
}

test "a stroke that lasts 0.75 s never is, even if none of it can be judged" {
  expect is_short(traced(745, t => (10.0 * t, 0.0)))
  expect not is_short(traced(750, t => (10.0 * t, 0.0)))
}
