import ./helpers { line, pressed, recording_of, sample, stroke_of }
import ./recording { Stroke }

fn summary(strokes: [Stroke]) -> List<Text> {
  findings_in(recording_of(strokes)).map(found => {
    (first, last) = (found.first, found.last)
    "{found.kind().name} {first.stroke}:{first.sample} to {last.stroke}:{last.sample}"
  })
}

// It's at full pressure for a while, and later at none for a moment.
fn heavy_then_faint(ms: Int) -> List<Sample> {
  pressed(ms, [30, 60] + List.filled(20, 100) + [60, 30, 0, 0, 30, 40, 30])
}

expect summary([]) == []

test "findings of each kind come in the order that they happened" {
  hooked = stroke_of(line(500, (0, 0), (4, 0), 21) + line(605, (80, 3), (0, 3), 4))
  expect summary([stroke_of(heavy_then_faint(0)), hooked])
    == ["ceiling 0:2 to 0:21", "dropout 0:23 to 0:26", "hook 1:20 to 1:24"]
}

test "a mouse gets no pressure findings, whatever it reports" {
  expect summary([stroke_of(heavy_then_faint(0), device: :mouse)]) == []
}

test "a finger that always reports full pressure gets none, even beside a real pen" {
  finger = stroke_of(line(500, (0, 0), (4, 0), 40, percent: 100), device: :touch)
  expect summary([stroke_of(pressed(0, [30, 40])), finger]) == []
}

test "a pen that's at full pressure for a whole stroke is at its ceiling" {
  flat_out = stroke_of(line(500, (0, 0), (4, 0), 40, percent: 100))
  expect summary([flat_out]) == []
  expect summary([stroke_of(pressed(0, [30, 40])), flat_out]) == ["ceiling 1:0 to 1:39"]
}

test "a corner that a dropout interrupts isn't a hook" {
  turning = stroke_of(line(0, (0, 0), (4, 0), 21) + line(105, (80, 3), (0, 3), 4))
  going_on = stroke_of(line(140, (80, 24), (0, 3), 30))
  expect summary([turning, going_on]) == ["dropout 0:24 to 1:0"]
}

test "a flick that leaves no ink isn't a hook" {
  body = pressed(0, List.filled_by(31, i => 30 + i))
  expect summary([stroke_of(body + line(155, (60, 3), (0, 3), 4, percent: 0))]) == []
  expect summary([stroke_of(body + line(155, (60, 3), (0, 3), 4, percent: 9))])
    == ["hook 0:30 to 0:34"]
}

test "each plateau of each device is one finding" {
  twice = pressed(0, [30, 60] + List.filled(13, 100) + [60] + List.filled(13, 99))
  finger = stroke_of(pressed(500, [30, 60] + List.filled(13, 100)), device: :touch)
  expect summary([stroke_of(twice), finger, stroke_of(pressed(1000, List.filled(13, 100)))])
    == ["ceiling 0:2 to 0:14", "ceiling 0:16 to 0:28", "ceiling 1:2 to 1:14", "ceiling 2:0 to 2:12"]
}

test "a pen that's at its ceiling by its second sample has pressure" {
  leaping = stroke_of(pressed(0, [63] + List.filled(20, 100) + [0]))
  expect summary([leaping]) == ["ceiling 0:1 to 0:20"]
}

// A browser reports nothing while nothing changes.
test "a pen that's held still at its ceiling makes a blob, though it has only two samples there" {
  held =
    pressed(0, [30, 70, 100]) + [sample(500, 5, 0, percent: 100), sample(505, 5, 0, percent: 0)]
  expect summary([stroke_of(held)]) == ["ceiling 0:2 to 0:3"]
}
