// How much each of several stretches of ink counts in their average.

// They go by samples or by length, whichever makes the wobble rougher, so that quick ink isn't lost
// among slow.
pub fn rougher_shares<T>(
  stretches: [T],
  count: fn(T) -> Int,
  length: fn(T) -> F64,
  wobble: fn(T) -> F64,
) -> List<F64> {
  by_samples = shares_by(stretches, it => F64(count(it)))
  by_length = shares_by(stretches, length)
  is_rougher_by_length =
    root_mean_square(stretches, by_length, wobble) > root_mean_square(stretches, by_samples, wobble)
  if is_rougher_by_length { by_length } else { by_samples }
}

fn shares_by<T>(stretches: [T], weight: fn(T) -> F64) -> List<F64> {
  whole = stretches.sum(it => weight(it))
  stretches.map(it => if whole == 0.0 { 0.0 } else { weight(it) / whole })
}

// In this average, a few ragged stretches aren't lost among clean ones.
pub fn root_mean_square<T>(stretches: [T], shares: [F64], size: fn(T) -> F64) -> F64 {
  var squares = 0.0
  for i, stretch in stretches { squares += shares[i] * size(stretch).powi(2) }
  squares.sqrt()
}
