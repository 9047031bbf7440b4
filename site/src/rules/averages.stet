// The average of any run of some values, in one step however long the run is.

// It has the sum of the values before each position.
pub type Averages { sums: List<F64> }

pub fn Averages.of(values: [F64]) -> Averages {
  var sums = List.filled(values.size + 1, 0.0)
  for i, value in values { sums[i + 1] = sums[i] + value }
  Averages { sums }
}

// An even `count` takes one more value after `middle` than before it.
pub fn Averages.around(self, middle: Int, count: Int) -> F64 {
  from = middle - (count - 1) / 2
  (@sums[from + count] - @sums[from]) / F64(count)
}

expect [1, 2, 3].map(count => Averages.of([1.0, 2.0, 6.0]).around(1, count)) == [2.0, 4.0, 3.0]
