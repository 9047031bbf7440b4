import ./helpers { line }
import ./recording { millisecond }

fn drawn(values: [F64?], from_ms: Int, to_ms: Int) -> List<List<(F64, F64)>> {
  shown = Period { from: from_ms * millisecond, to: to_ms * millisecond }
  lines = trace_lines(line(0, (0, 0), (1, 0), values.size), values, shown)
  lines.map(vertices => vertices.map(vertex => (vertex.column, vertex.value)))
}

test "a trace breaks where there's no value" {
  expect drawn([1.0, 2.0, none, 4.0, none], 0, 20) == [[(0.0, 1.0), (250.0, 2.0)], [(750.0, 4.0)]]
}

test "a trace runs one sample past each end of the view" {
  expect drawn([1.0, 2.0, 3.0, 4.0, 5.0], 8, 12) == [[(-750.0, 2.0), (500.0, 3.0), (1750.0, 4.0)]]
}

test "a spike of one sample shows however far out the view is" {
  var values: List<F64?> = List.filled(4000, some(5.0))
  (values[1234], values[1237]) = (9.0, 1.0)
  points = drawn(values, 0, 1_000_000).flatten()
  expect points.size == 40 and points.filter(it => it.1 != 5.0).map(it => it.1) == [9.0, 1.0]
}

expect Lane.wobble.top([[0.3, none], [-2.4]]) == 5 and Lane.wobble.top([]) == 1
expect Lane.speed.height_of(250.0, 1000) == 0.25 and Lane.wobble.height_of(-1.0, 2) == 0.25
