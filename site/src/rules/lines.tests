import ./cases { blobbed, broken, dot, hooked, plain }
import ./findings { Kind, findings_in }
import ./helpers { laid_out, line, pressed, recording_of, sample, stroke_of }

// The kinds of finding that each line has.
fn kinds(strokes: [Stroke]) -> List<List<Kind>> {
  recording = recording_of(strokes)
  lines_in(recording, findings_in(recording)).map(line => line.findings.map(it => it.kind()))
}

test "a broken line is one line, and a dot is none" {
  expect kinds(laid_out([broken(), dot(), plain(), hooked(), broken(), blobbed()]))
    == [[Kind.dropout], [], [Kind.hook], [Kind.dropout], [Kind.ceiling]]
  expect kinds([]).is_empty()
}

test "a line that goes just 10 px is a dot, and one that goes farther and comes back isn't" {
  expect kinds([stroke_of([sample(0, 0, 0), sample(500, 6, 8)])]).size == 0
  expect kinds([stroke_of([sample(0, 0, 0), sample(500, 10, 1), sample(900, 0, 0)])]).size == 1
}

test "a dot with a finding counts" {
  blot = List.filled_by(20, i => sample(5 * i, 0, 0, percent: if i == 0 { 30 } else { 100 }))
  expect kinds([stroke_of(blot)]) == [[Kind.ceiling]]
}

test "a stroke that left no ink in the middle of a dropout is part of its line" {
  inkless = line(30, (12, 0), (4, 0), 5, percent: 0)
  (before, after) = (pressed(0, [30, 31, 32, 33]), pressed(60, [30, 31, 32], from: (40, 0)))
  expect kinds([stroke_of(before), stroke_of(inkless), stroke_of(after)]) == [[Kind.dropout]]
}

// Each stroke goes 2 px or 38 px to the right, after a rest of 30 ms or 500 ms.
data Dash { is_short: Bool, follows_closely: Bool, is_mouse: Bool }

test "there's a line for each stroke that no dropout leads to, but for dots" (dashes: List<Dash>) {
  var strokes = List<Stroke>(), ms = 0, x = 0
  for dash in dashes {
    count = if dash.is_short { 2 } else { 20 }
    ms += if dash.follows_closely { 30 } else { 500 }
    device: Device = if dash.is_mouse { :mouse } else { :pen }
    strokes.push(stroke_of(line(ms, (x, 0), (2, 0), count), device: device))
    (ms, x) = (ms + 5 * (count - 1), x + 2 * count + 4)
  }

  recording = recording_of(strokes)
  found = findings_in(recording)
  var expected = List<(Device, Bool)>()
  for i, dash in dashes {
    is_broken = found.any(gap => gap.first.stroke == i)
    if not found.any(gap => gap.last.stroke == i) and (is_broken or not dash.is_short) {
      expected.push((strokes[i].device, is_broken))
    }
  }

  lines = lines_in(recording, found)
  expect lines.map(line => (line.device, not line.findings.is_empty())) == expected
  expect lines.flat_map(line => line.findings) == found
}
