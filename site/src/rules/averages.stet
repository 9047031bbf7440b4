// The average of any run of some values, in one step however long the run is.

// It has the sum of the values before each position.
pub type Averages { sums: List<F64> }

pub fn Averages.of<T>(items: [T], value: fn(T) -> F64) -> Averages {
  var sums = List.filled(items.size + 1, 0.0)
  for i, item in items { sums[i + 1] = sums[i] + value(item) }
  Averages { sums }
}

// An even `count` takes one more value after `middle` than before it.
pub fn Averages.around(self, middle: i32, count: i32) -> F64 {
  to = middle + count / 2 + 1
  (@sums[to] - @sums[to - count]) / F64(count)
}

test "it's the average of the values round one" {
  averages = Averages.of([1, 2, 6], it => F64(it))
  expect [1, 2, 3].map(count => averages.around(1, i32(count))) == [2.0, 4.0, 3.0]
}
