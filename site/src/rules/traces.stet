// The lines that the timeline draws.
import ./period { Period }
import ./recording { Sample, full_pressure }
import ./statistics { largest }
import ./study { Measures }
import ./viewport { round_up }
import ./wobble { Wobble }

// A lane is this many columns wide.
pub const columns = 1000

// `least_top` keeps a quiet trace from being stretched until it looks alarming.
pub table Lane | label: Str | unit: Str | decimals: Int | least_top: Int {
  pressure     | "Pressure" | "%"       | 0             | 100
  speed        | "Speed"    | " px/s"   | 0             | 100
  wobble       | "Wobble"   | " px"     | 2             | 1
}

// A lane's value at each sample of a stroke, if it has one there.
pub fn Lane.values(self, samples: [Sample], measures: Measures, has_pressure: Bool) -> List<F64?> {
  claim if self == :pressure and not has_pressure {
    every value in result { value is none }
  }

  // A device that has pressure shows each sample's own.
  claim if self == :pressure { result.size == samples.size }
  claim if self == :pressure and has_pressure {
    every i, sample in samples {
      identical(result[i], some(F64(sample.pressure * 100) / 10_000.0))
    }
  }

  match self {
    :pressure if has_pressure => samples.map(sample => some(percent(sample.pressure)))
    :pressure => samples.map(_ => none)
    :speed => measures.speeds.map(speed => some(speed))
    :wobble => sideways(measures.wobbles)
  }
}

pub fn percent(pressure: Int) -> F64 { F64(pressure * 100) / F64(full_pressure) }

pub fn sideways(wobbles: [Wobble?]) -> List<F64?> { wobbles.map(wobble => wobble?.strayed()) }

// A round number that none of the strokes' values is above.
pub fn Lane.top(self, strokes: [List<F64?>]) -> Int {
  most = largest(strokes.map(values => largest(values.map(value => (value else 0.0).abs()))))
  round_up(max(most.ceil().to_int_clamped(), @least_top))
}

// How far up its lane a value is, from 0 to 1. Wobble has two sides, so its zero is halfway.
pub fn Lane.height_of(self, value: F64, top: Int) -> F64 {
  if self == :wobble { 0.5 + 0.5 * value / F64(top) } else { value / F64(top) }
}

// One point of a trace.
pub data Vertex { column: F64, value: F64 }

// The unbroken lines of a stroke's trace. They take in one sample past each end of the view, so
// that they run to its edges.
pub fn trace_lines(samples: [Sample], values: [F64?], shown: Period) -> List<List<Vertex>> {
  from = max(samples.partition_point(sample => sample.time < shown.from) - 1, 0)
  to = min(samples.partition_point(sample => sample.time <= shown.to) + 1, samples.size)
  vertices = List.filled_by(to - from, i => {
    column = shown.share_at(samples[from + i].time) * F64(columns)
    values[from + i].map(value => Vertex { column, value })
  })

  vertices
    .split_where(vertex => vertex is none)
    .filter(run => not run.is_empty())
    .map(run => thinned(run.filter_map(vertex => vertex)))
}

// Keeps the lowest and the highest vertex of each column, so that no spike is lost.
fn thinned(vertices: [Vertex]) -> List<Vertex> {
  vertices.chunks_by(vertex => vertex.column.to_int_clamped()).flat_map(column => {
    if column.size <= 2 { return column.list() }
    var low = 0, high = 0
    for i, vertex in column {
      if vertex.value < column[low].value { low = i }
      if vertex.value >= column[high].value { high = i }
    }

    [column[min(low, high)], column[max(low, high)]]
  })
}
