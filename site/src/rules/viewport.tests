const length = 10 * second

fn ms(from: Int, to: Int) -> Period { Period { from: from * millisecond, to: to * millisecond } }

expect timeline_length(0) == 2 * second and timeline_length(2 * second) == 4 * second

test "zooming keeps the time under the pointer where it is" {
  expect zoomed(ms(2000, 6000), 0.25, 2.0, length) == ms(2500, 4500)
  expect zoomed(ms(2500, 4500), 0.25, 0.5, length) == ms(2000, 6000)
}

test "zooming stops at the whole timeline, and at 40 ms" {
  expect zoomed(ms(2000, 6000), 0.5, 0.0, length) == ms(0, 10_000)
  expect zoomed(ms(2000, 6000), 0.5, 1000.0, length) == ms(3980, 4020)
}

test "panning stops at each end" {
  expect centered(ms(2000, 4000), 0, length) == ms(0, 2000)
  expect centered(ms(2000, 4000), 99 * second, length) == ms(8000, 10_000)
}

expect framing(ms(1000, 3000), length) == ms(500, 3500)
expect framing(ms(50, 50), length) == ms(0, 200)
expect [0, 1, 2, 3, 5, 6, 11, 21, 51].map(round_up) == [1, 1, 2, 5, 5, 10, 20, 50, 100]
expect ticks(ms(950, 1600)) == [1000, 1100, 1200, 1300, 1400, 1500, 1600].map(t => t * millisecond)
