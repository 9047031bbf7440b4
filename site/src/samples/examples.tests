import ../rules/diagnosis { Suspect, badge_for, clues, diagnosis_of }
import ../rules/findings { Kind, findings_in }
import ../rules/outcomes { take_outcomes }

// The lines of the picture that have a finding of this kind. A broken line is two strokes.
fn lines_with(kind: Kind, example: Example, number: Int) -> List<Int> {
  broken = example.habits()[number].broken
  var line_of_stroke = List<Int>()
  for line in 0..wren.lines().size {
    line_of_stroke.grow_by(if broken.has(line) { 2 } else { 1 }, line)
  }

  findings_in(example.takes().all[number].analysis.recording)
    .filter(finding => finding.kind() == kind)
    .map(finding => line_of_stroke[finding.first.stroke])
}

test "each fault that was planted in a sample is found, and nothing else is" {
  example = each(Example.all)
  for number, habits in example.habits() {
    expect lines_with(:hook, example, number) == habits.hooked
    expect lines_with(:ceiling, example, number) == habits.heavy
    expect lines_with(:dropout, example, number) == habits.broken
  }
}

fn suspects(example: Example, number: Int = 0) -> List<Text> {
  analysis = example.takes().all[number].analysis
  found = clues(take_outcomes(analysis)[0].reading, findings_in(analysis.recording))
  found.map(clue => Text(clue.suspect().name))
}

test "each sample's diagnosis is what its title says" {
  expect suspects(:mixed) == ["hand", "hand", "pen", "settings"]
  expect suspects(:shaky_hand) == ["hand", "hand"]
  expect suspects(:worn_pen) == ["pen", "pen"]
  expect suspects(:soft_curve) == ["settings"]
  expect suspects(:mouse) == ["pen"]
  expect suspects(:clean) == []
  expect suspects(:before_and_after) == ["pen", "pen"]
  expect suspects(:before_and_after, number: 1) == []
}

test "no sample's fault is so rare that it isn't a likely cause" {
  example = each(Example.all)
  analysis = example.takes().all[0].analysis
  found = diagnosis_of(analysis, findings_in(analysis.recording), example.habits()[0].device)
  for suspect in Suspect.all { expect badge_for(suspect, [found]) != :now_and_then }
}
