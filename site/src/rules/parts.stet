// A stroke is read in parts, so that a ragged stretch isn't outvoted by the rest.
import ./jitter { Jitter, hum_in, sample_jitter }
import ./recording { millisecond }
import ./statistics { median }
import ./wobble { Wobble }

const part_time = 500.0 * F64(millisecond)

// This holds half of a shake that comes six times a second, and so all of its heights.
pub const half_a_shake = 80.0 * F64(millisecond)

// It has `count` samples along `length` pixels of line. Its `wobble` and `jitter` are medians, so
// that a slight bend here and there doesn't count against a clean line.
pub data Part { count: Int, length: F64, wobble: F64, jitter: Jitter }

// Samples where the line swings get parts of their own.
pub fn parts_of(judged: [Wobble]) -> List<Part> {
  even_parts(judged.filter(it => it.is_swinging))
    + even_parts(judged.filter(it => not it.is_swinging))
}

fn even_parts(judged: [Wobble]) -> List<Part> {
  if judged.is_empty() { return [] }
  count = (judged.sum(it => it.interval) / part_time).round().to_int_clamped(1, judged.size)
  List.filled_by(
    count,
    i => Part.of(judged[judged.size * i / count..judged.size * (i + 1) / count]),
  )
}

fn Part.of(judged: [Wobble]) -> Part {
  // A cramped fit hides a shake, so it only counts where there's little else.
  roomy = judged.filter(it => it.fit != :cramped)
  telling = if roomy.sum(it => it.interval) >= half_a_shake { roomy[..] } else { judged }
  wobble = median(telling, it => it.sideways.abs())
  part = Part {
    count: judged.size,
    length: judged.sum(it => it.length),
    wobble,
    jitter: sample_jitter(judged, wobble),
  }

  hum = hum_in(telling, wobble) else return part
  Part { ..part, wobble: hum.whole_wobble, jitter: part.jitter.or_larger(hum.jitter) }
}
