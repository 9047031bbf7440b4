expect Roughness.overall([]) == Roughness {}

test "strokes count by how many samples they have" {
  overall =
    Roughness.overall([Roughness { count: 1, wobble: 4.0, jitter: 2.0 }, Roughness { count: 3 }])
  expect overall == Roughness { count: 4, wobble: 2.0, jitter: 1.0 }
}

test "they count by length instead, if that's rougher" {
  overall = Roughness.overall([
    Roughness { count: 1, wobble: 4.0, jitter: 2.0, length: 10.0 },
    Roughness { count: 99, length: 30.0 },
  ])

  expect overall == Roughness { count: 100, wobble: 2.0, jitter: 1.0, length: 40.0 }
}
