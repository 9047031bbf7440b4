import ../rules/diagnosis { clues }
import ../rules/findings { Kind, findings_in }

// The lines of the picture that have a finding of this kind. A broken line is two strokes.
fn lines_with(kind: Kind, example: Example) -> List<Int> {
  broken = example.habits().broken
  var line_of_stroke = List<Int>()
  for line in 0..wren.lines().size {
    line_of_stroke.grow_by(if broken.has(line) { 2 } else { 1 }, line)
  }

  findings_in(example.takes().all[0].session.recording)
    .filter(finding => finding.kind() == kind)
    .map(finding => line_of_stroke[finding.first.stroke])
}

test "each fault that was planted in a sample is found, and nothing else is" {
  example = each(Example.all)
  expect lines_with(:hook, example) == example.habits().hooked
  expect lines_with(:ceiling, example) == example.habits().heavy
  expect lines_with(:dropout, example) == example.habits().broken
}

fn suspects(example: Example) -> List<Text> {
  session = example.takes().all[0].session
  found = clues(session.outcomes()[0].roughness, findings_in(session.recording))
  found.map(clue => Text(clue.suspect().name))
}

test "each sample's diagnosis is what its title says" {
  expect suspects(:mixed) == ["hand", "hand", "pen", "settings"]
  expect suspects(:shaky_hand) == ["hand", "hand"]
  expect suspects(:worn_pen) == ["pen", "pen"]
  expect suspects(:soft_curve) == ["settings"]
  expect suspects(:mouse) == ["pen"]
  expect suspects(:clean) == []
}
