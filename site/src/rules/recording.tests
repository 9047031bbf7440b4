import ./helpers { line, recording_of, sample, stroke_of }

expect Stroke.of(:pen, []) is none
expect Stroke.of(:pen, [sample(5, 0, 0), sample(4, 1, 0)]) is none
expect Stroke.of(:pen, [sample(5, 0, 0), sample(5, 1, 0)]) is not none

test "a sample that's stamped too early is kept" {
  var stroke = Stroke(:pen, sample(10, 0, 0))
  stroke.add(sample(8, 3, 4, percent: 70))
  expect stroke.samples == [sample(10, 0, 0), sample(10, 3, 4, percent: 70)]
}

test "strokes can't overlap in time" {
  var drawn = recording_of([stroke_of(line(0, (0, 0), (1, 0), 5))])
  expect not drawn.add(stroke_of(line(19, (0, 0), (1, 0), 2)))
  expect drawn.add(stroke_of(line(20, (0, 0), (1, 0), 2)))
  expect (drawn.sample_count(), drawn.end()) == (7, 25 * millisecond)
}

test "the clock keeps a short rest and shortens a long one" {
  drawn = recording_of([stroke_of(line(0, (0, 0), (1, 0), 5))])
  expect drawn.time_after(35 * millisecond) == 55 * millisecond
  expect drawn.time_after(90 * second) == 620 * millisecond
  expect Recording().time_after(90 * second) == 0
}

test "a moved recording has just the strokes that were named, each as it was but earlier" {
  drawn = recording_of([100, 200, 300].map(ms => stroke_of(line(ms, (ms, 0), (1, 0), 5))))
  moved = drawn.moved([Move { stroke: 0, lead: 0 }, Move { stroke: 2, lead: 180 * millisecond }])
  expect moved.strokes == [drawn.strokes[0], stroke_of(line(120, (300, 0), (1, 0), 5))]
}
