import ./helpers { line, stroke_of, with_takes, write_recording }
import ./recording { Recording }

fn file(strokes: Str) -> Text { `{"format":"pen-strokes-1","strokes":[` + strokes + "]}" }

test "a file has every sample" {
  drawn = with_takes([[stroke_of(line(0, (1, 2), (3, -4), 2, percent: 30), device: :touch)]])
  expect write_takes(drawn)
    == file(`{"device":"touch","samples":[[0,100,200,3000],[5000,400,-200,3000]]}`)
}

test "a file from before there were takes reads back as it was, in one take" (drawn: Recording) {
  takes = read_takes(write_recording(drawn)) else panic("it can be read")
  expect takes.all.map(one => (one.name, one.analysis.recording)) == [(Text(""), drawn)]
}

// A stroke starts a new take if it has a name, which may be blank.
test "takes and names read back as they were, but for an empty take" (
  drawn: Recording,
  names: List<Text?>,
) {
  var takes = Takes()
  for i, stroke in drawn.strokes {
    if names.get(i) is some(some(typed)) and name_from(typed) is some(name) {
      _ = takes.start_new()
      takes.rename(takes.newest(), name)
    }

    expect takes.add(stroke)
  }

  text = write_takes(takes)
  expect read_takes(text) == takes
  if takes.start_new() { takes.rename(takes.newest(), "empty") }
  expect write_takes(takes) == text
}

fn take_of_a_dot(name: Str) -> Text {
  `{"device":"pen","samples":[[0,0,0,0]],"starts_take":"` + name + `"}`
}

test "a file can have twelve takes, and names of 40 characters, but no more" {
  twelve = List.filled(12, take_of_a_dot("n".repeat(40))).join(",")
  expect read_takes(file(twelve))?.newest() == 11
  expect read_takes(file(twelve + "," + take_of_a_dot(""))) is none
  expect read_takes(file(take_of_a_dot("n".repeat(41)))) is none
}

test "a damaged file is refused" {
  strokes = each(
    `{"device":"pen","samples":[]}`,
    `{"device":"brush","samples":[[0,0,0,0]]}`,
    `{"device":"pen","samples":[[0,0,0,10001]]}`,
    `{"device":"pen","samples":[[0,9000000,0,0]]}`,
    `{"device":"pen","samples":[[5,0,0,0],[4,0,0,0]]}`,
    `{"device":"pen","samples":[[5,0,0,0]]},{"device":"pen","samples":[[4,0,0,0]]}`,
    `{"device":"pen","samples":[[5,0,0,0]]},` + take_of_a_dot(""),
  )
  expect read_takes(file(strokes)) is none
}

expect read_takes(`{"format":"other","strokes":[]}`) is none

expect begins_as_saved(write_takes(Takes()).first_bytes(30))
