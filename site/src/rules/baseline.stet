// What one stroke shows as it was drawn, before any smoothing.
import ./recording { Sample }
import ./roughness { Roughness }
import ./short_strokes { short_length_in }
import ./slow_lines { slow_time_in }
import ./wobble { Wobble }

// `short_length` is its size in pixels if it's too short to measure, and `slow_time` is how many
// microseconds of it were measured if it's a long, slow line. Otherwise each is 0.
pub data Baseline { roughness: Roughness, short_length: F64, slow_time: Int }

pub fn Baseline.of(samples: [Sample], wobbles: [Wobble?]) -> Baseline {
  roughness = Roughness.of(wobbles)
  Baseline {
    roughness,
    short_length: short_length_in(samples, wobbles, roughness.length),
    slow_time: if roughness.count > 0 { slow_time_in(samples, wobbles) } else { 0 },
  }
}

// Whether the strokes that are too short come to over a tenth of the length that's judged.
pub fn is_over_a_tenth_short(strokes: [Baseline]) -> Bool {
  10.0 * strokes.sum(it => it.short_length) > strokes.sum(it => it.roughness.length)
}
