// General arithmetic on sizes.
import sorted

// It's 0 if there are none.
pub fn largest(sizes: [F64]) -> F64 {
  var most = 0.0
  for size in sizes { most = max(most, size) }
  most
}

// It's 0 if there are none.
pub fn median<T>(items: [T], size: fn(T) -> F64) -> F64 {
  if items.is_empty() { return 0.0 }
  var sizes = List.filled(items.size, 0.0)
  for i, item in items { sizes[i] = size(item) }
  sorted.select_nth(edit sizes, sizes.size / 2, (a, b) => a < b)
  sizes[sizes.size / 2]
}

// What's left of a whole without one part. They're independent, so it's their squares that add up.
pub fn rest_of(whole: F64, part: F64) -> F64 { max(whole.powi(2) - part.powi(2), 0.0).sqrt() }

expect rest_of(5.0, 3.0) == 4.0 and rest_of(3.0, 5.0) == 0.0
expect largest([0.5, 2.0, 1.0]) == 2.0 and largest([]) == 0.0
expect median([9, 1, 2], it => F64(it)) == 2.0 and median([4, 1], it => F64(it)) == 4.0
