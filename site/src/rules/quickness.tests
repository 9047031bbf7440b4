import ./helpers { wave }

test "all of a hum is quick, and none of a shake, at any rate of reports" {
  (reports, (per_second, kept)) =
    (each(60, 125, 200, 1000), each((5.0, 0.0), (12.0, 0.0), (20.0, 1.0), (27.0, 1.0)))
  values = List.filled_by(reports, i => wave(1.0, per_second, F64(i) / F64(reports)))
  quick = quick_parts(values, 1e6 / F64(reports))
  for i in reports / 4..3 * reports / 4 { expect quick[i].is_near(kept * values[i], 0.05) }
}

test "nothing is quick in reports that are too seldom to show it" {
  expect quick_parts([1.0, -1.0, 1.0, -1.0], 40_000.0).all(it => it.is_near(0.0, 1e-9))
}

expect quick_parts([1.0, -2.0], 0.0) == [1.0, -2.0] and quick_parts([], 5000.0).is_empty()
