import ./geometry { pixel }
import ./helpers { line, point, recording_of, stroke_of }

// Goes right from (0, 0) to (200, 0), and then down to (200, 200). Over 100 ms, its preview trails
// by 19 px, so it cuts the corner and stops at (200, 181).
fn corner() -> Recording {
  recording_of([stroke_of(line(0, (0, 0), (2, 0), 101) + line(505, (200, 2), (0, 2), 100))])
}

fn sample_under(x: Int, y: Int) -> Int? {
  (previewed, recorded) = (previewed_layer(corner(), 100), recorded_layer(corner()))
  place_at(previewed, recorded, point(x, y), 12 * pixel)?.sample
}

test "a point leads to the preview if it's on it, and else to the recorded ink that it's on" {
  expect sample_under(101, 0) == 60
  expect sample_under(200, 0) == 100
  expect sample_under(200, 186) == 193
}

test "a point that's on neither leads to the preview if that's in reach" {
  expect sample_under(205, 186) == 200
  expect sample_under(205, 198) == 199
  expect sample_under(214, 100) is none
}
