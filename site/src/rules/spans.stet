// Runs of neighboring samples.

// The positions from `from` up to `to`, without `to`.
pub data Span { from: Size, to: Size } where from < to

pub fn Span.has(self, position: Int) -> Bool { @from <= position < @to }

pub fn Span.size(self) -> Int { @to - @from }

// Each span ends before the next begins, with a position between them.
pub spec fn are_apart(spans: [Span]) -> Bool {
  every later in 0..spans.size {
    every earlier in 0..later { spans[earlier].to < spans[later].from }
  }
}

// The runs of true, each as long as it can be.
pub fn spans_of(flags: [Bool]) -> List<Span> {
  claim every span in result { span.to <= flags.size }
  claim every i, flag in flags { flag == result.any(span => span.has(i)) }
  claim are_apart(result)
  claim every span in result {
    (span.from == 0 or not flags[span.from - 1]) and (span.to == flags.size or not flags[span.to])
  }

  var spans = List<Span>()
  var from = 0
  for i, flag in flags {
    if not flag {
      if from < i { spans.push(Span { from, to: i }) }
      from = i + 1
    }
  }

  if from < flags.size { spans.push(Span { from, to: flags.size }) }
  spans
}

expect spans_of([]) == []

expect spans_of([true, true, false, false, true])
  == [Span { from: 0, to: 2 }, Span { from: 4, to: 5 }]
