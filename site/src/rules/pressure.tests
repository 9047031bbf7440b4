import ./helpers { pressed, recording_of, sample, stroke_of }

// Pressure climbs, stays at `top` for `count` samples, and falls.
fn hump(ms: Int, top: Int, count: Int, device: Device = :pen) -> Stroke {
  stroke_of(pressed(ms, [20, 40] + List.filled(count, top) + [30]), device: device)
}

expect shows_pressure(stroke_of(pressed(0, [20, 21])))
expect shows_pressure(stroke_of(pressed(0, [20, 21]), device: :touch))
expect not shows_pressure(stroke_of(pressed(0, [20, 21]), device: :mouse))
expect not shows_pressure(stroke_of(pressed(0, [50, 100, 100, 0])))
expect not shows_pressure(stroke_of(pressed(0, [37, 37, 37, 0])))

test "a pen's pressure says nothing about a finger's" {
  finger = stroke_of(pressed(500, [100, 100, 0]), device: :touch)
  expect devices_with_pressure(recording_of([hump(0, 70, 3), finger])) == [Device.pen]
}

test "a plateau has to last 60 ms" {
  expect plateaus(hump(0, 99, 13).samples, nearly_full) == [Span { from: 2, to: 15 }]
  expect plateaus(hump(0, 100, 12).samples, nearly_full) == []
  expect plateaus(hump(0, 98, 30).samples, nearly_full) == []
}

test "a lower ceiling is believed once two strokes have flattened at it" {
  expect ceiling_of(recording_of([hump(0, 80, 20), hump(500, 80, 20)]), :pen) == 8_000
  expect ceiling_of(recording_of([hump(0, 80, 20), hump(500, 79, 20)]), :pen) == nearly_full
  expect ceiling_of(recording_of([hump(0, 55, 20), hump(500, 55, 20)]), :pen) == nearly_full
}

test "a finger has no lower ceiling" {
  drawn = recording_of([hump(0, 80, 20, device: :touch), hump(500, 80, 20, device: :touch)])
  expect ceiling_of(drawn, :touch) == nearly_full
}

test "only a device with pressure can fade out" {
  samples = pressed(0, [30, 0, 0, 40, 0])
  expect inked_spans(samples, true) == [Span { from: 0, to: 1 }, Span { from: 3, to: 4 }]
  expect inked_spans(samples, false) == [Span { from: 0, to: 5 }]
}

test "a plateau needs only the time, and may run to either end of a stroke" {
  slow = List.filled_by(4, i => sample(50 * i, i, 0, percent: 100))
  expect plateaus(slow, nearly_full) == [Span { from: 0, to: 4 }]
  expect plateaus(slow[..3], nearly_full) == [Span { from: 0, to: 3 }]
  expect plateaus(slow[..2], nearly_full) == []
}

test "a finger's or a mouse's full pressure doesn't hide a pen's lower ceiling" {
  other = hump(1000, 100, 20, device: each(Device.touch, :mouse))
  expect ceiling_of(recording_of([hump(0, 80, 20), hump(500, 80, 20), other]), :pen) == 8_000
}
