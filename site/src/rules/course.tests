// The weights are Savitzky and Golay's, for five samples.
test "a parabola's height is the textbook one" (heights: [i8; 5]) {
  spots = heights.map(height => Spot { time: 0.0, along: 0.0, across: F64(height) })
  weights = [-3.0, 12.0, 17.0, 12.0, -3.0]
  expected = List.filled_by(5, i => weights[i] * spots[i].across).sum() / 35.0
  expect parabola(spots).height.is_near(expected, 1e-9)
}

// No parabola follows any of this wave, and its squares average 14.
test "scatter is what the course leaves" {
  spots =
    [1.0, -4.0, 6.0, -4.0, 1.0].map(across => Spot { time: 0.0, along: 0.0, across: across + 7.0 })
  expect parabola(spots).scatter.is_near(14.0.sqrt(), 1e-9)
}

test "a stamped parabola goes by the samples' times" {
  spots = [-7.0, -1.0, 0.0, 0.0, 2.5].map(time => {
    Spot { time, along: 0.0, across: 2.0 - 3.0 * time + 0.5 * time * time }
  })

  course = stamped_parabola(spots) else panic("they have four different times")
  expect course.height.is_near(2.0, 1e-6) and course.scatter.is_near(0.0, 1e-6)
}

test "an arc fits a circle exactly, however its samples are spaced" {
  spots = [-0.9, -0.1, 0.0, 0.05, 0.7].map(angle => {
    Spot { time: 0.0, along: 20.0 * angle.sin(), across: 20.0 - 20.0 * angle.cos() }
  })

  course = arc(spots) else panic("they settle a circle")
  expect course.height.is_near(0.0, 1e-6) and course.scatter.is_near(0.0, 1e-6)
}

expect arc([-3.0, -3.0, 0.0, 0.0, 0.0].map(along => Spot { time: 0.0, along, across: 0.0 })) is none
