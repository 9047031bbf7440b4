import ./helpers { line, pressed, recording_of, sample, stroke_of }

// How many dropouts there are if these samples follow a line that goes right, and ends at (40, 0)
// after 100 ms.
fn count_after(samples: [Sample], device: Device = :pen) -> Int {
  first = stroke_of(line(0, (0, 0), (2, 0), 21))
  dropouts(recording_of([first, stroke_of(samples, device: device)])).size
}

test "a dropout lasts 80 ms at most" {
  expect count_after(line(180, (60, 0), (2, 0), 20)) == 1
  expect count_after(line(181, (60, 0), (2, 0), 20)) == 0
}

test "the line has to go on within 35 degrees" {
  expect count_after(line(120, (48, 0), (10, 7), 20)) == 1
  expect count_after(line(120, (48, 0), (10, -7), 20)) == 1
  expect count_after(line(120, (48, 0), (10, 8), 20)) == 0
  expect count_after(line(120, (48, 0), (-2, 0), 20)) == 0
}

test "quick hatching has no dropouts" {
  expect count_after(line(150, (0, 6), (2, 0), 20)) == 0
  expect count_after(line(150, (40, 6), (2, 0), 20)) == 0
  expect count_after(line(150, (40, 6), (-2, 0), 20)) == 0
}

test "a line may resume just where it stopped" {
  expect count_after(line(110, (40, 0), (2, 0), 20)) == 1
}

test "a dot has no direction, and another device's line is another line" {
  expect count_after([sample(120, 48, 0), sample(125, 49, 0)]) == 0
  expect count_after(line(120, (48, 0), (2, 0), 20), device: :touch) == 0
}

test "it's the direction at the break that counts, and not the whole stroke's" {
  bent = stroke_of(line(0, (0, -200), (0, 10), 20) + line(100, (0, 0), (2, 0), 10))
  going_on = stroke_of(line(160, (24, 0), (2, 0), 10) + line(210, (44, 0), (0, -10), 20))
  expect dropouts(recording_of([bent, going_on])).map(found => found.duration) == [15 * millisecond]
}

test "pressure that falls to nothing for a moment is a dropout" {
  stroke = stroke_of(pressed(0, [0, 30, 31, 32, 33, 0, 0, 35, 34, 33, 0]))
  [found] = dropouts(recording_of([stroke])) else panic("there's one dropout")
  expect (found.last.sample, found.next.sample, found.duration) == (4, 7, 15 * millisecond)
  expect found.is_fade() and found.pressure == 3_500
}

test "a device without pressure has no such dropout" {
  stroke = stroke_of(pressed(0, [50, 50, 50, 0, 0, 50, 50, 50]))
  expect dropouts(recording_of([stroke])).is_empty()
}

test "a break lasts for as long as there's no ink, even if the pen is down" {
  faded = stroke_of(pressed(0, [30, 31, 32] + List.filled(20, 0)))
  next = stroke_of(pressed(120, [30, 31, 32], from: (50, 0)))
  expect dropouts(recording_of([faded, next])).is_empty()
}
