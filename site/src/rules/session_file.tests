import ./helpers { line, recording_of, stroke_of }

fn file(strokes: Str) -> Text { `{"format":"pen-strokes-1","strokes":[` + strokes + "]}" }

test "a file has every sample" {
  drawn = recording_of([stroke_of(line(0, (1, 2), (3, -4), 2, percent: 30), device: :touch)])
  expect write_recording(drawn)
    == file(`{"device":"touch","samples":[[0,100,200,3000],[5000,400,-200,3000]]}`)
}

test "a recording reads back as it was" (drawn: Recording) {
  expect read_recording(write_recording(drawn)) == drawn
}

test "a damaged file is refused" {
  strokes = each(
    `{"device":"pen","samples":[]}`,
    `{"device":"brush","samples":[[0,0,0,0]]}`,
    `{"device":"pen","samples":[[0,0,0,10001]]}`,
    `{"device":"pen","samples":[[0,9000000,0,0]]}`,
    `{"device":"pen","samples":[[5,0,0,0],[4,0,0,0]]}`,
    `{"device":"pen","samples":[[5,0,0,0]]},{"device":"pen","samples":[[4,0,0,0]]}`,
  )
  expect read_recording(file(strokes)) is none
}

expect read_recording(`{"format":"other","strokes":[]}`) is none

expect begins_as_saved(write_recording(Recording()).first_bytes(30))
