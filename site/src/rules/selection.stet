// A selection is a set of samples. The paper and the timeline both draw the same one, so they
// can't disagree about what's selected.
import ./ink { Place }
import ./period { Period }
import ./pieces { is_recorded, recorded }
import ./recording { Recording, Sample }
import ./spans { Span, spans_of }

// The selected spans of each stroke.
pub data Selection { strokes: List<List<Span>> = [] }

pub fn Selection.has(self, stroke: Int, sample: Int) -> Bool {
  0 <= stroke < @strokes.size and @strokes[stroke].any(span => span.has(sample))
}

pub fn Selection.is_empty(self) -> Bool { @strokes.all(spans => spans.is_empty()) }

// Whether any of a stroke's samples is selected.
pub fn Selection.touches(self, stroke: Int) -> Bool {
  claim result == any sample: Int { @has(stroke, sample) }

  prove if 0 <= stroke < @strokes.size and @strokes[stroke].first() is some(span) {
    @has(stroke, span.from)
  }

  0 <= stroke < @strokes.size and not @strokes[stroke].is_empty()
}

// The positions of the strokes that it touches, in order.
pub fn Selection.touched(self) -> List<Int> {
  List.filled_by(@strokes.size, stroke => stroke).filter(stroke => @touches(stroke))
}

// What a drag along the timeline selects.
pub fn during(recording: Recording, period: Period) -> Selection {
  claim every i, stroke in recording.strokes {
    every j, sample in stroke.samples {
      result.has(i, j) == (period.from <= sample.time <= period.to)
    }
  }

  Selection { strokes: recording.strokes.map(stroke => spans_during(stroke.samples, period)) }
}

fn spans_during(samples: [Sample], period: Period) -> List<Span> {
  claim every i, sample in samples {
    result.any(span => span.has(i)) == (period.from <= sample.time <= period.to)
  }

  spans_of(samples.map(sample => period.from <= sample.time <= period.to))
}

// The samples from one place to another, with both ends.
pub fn from_to(recording: Recording, first: Place, last: Place) -> Selection {
  claim every i, stroke in recording.strokes {
    every j in 0..stroke.samples.size {
      place = Place { stroke: i, sample: j }
      result.has(i, j) == not (place.is_before(first) or last.is_before(place))
    }
  }

  strokes: List<List<Span>> = List.filled_by(recording.strokes.size, stroke => {
    if stroke < first.stroke or last.stroke < stroke { return [] }
    size = recording.strokes[stroke].samples.size
    from = if stroke == first.stroke { first.sample } else { 0 }
    to = if stroke == last.stroke { last.sample + 1 } else { size }
    [Span { from, to }]
  })

  Selection { strokes }
}

pub fn whole_stroke(recording: Recording, stroke: Int) -> Selection {
  claim every i, other in recording.strokes {
    every j in 0..other.samples.size { result.has(i, j) == (i == stroke) }
  }

  last = Place { stroke, sample: recording.strokes[stroke].samples.size - 1 }
  from_to(recording, Place { stroke, sample: 0 }, last)
}

pub fn Selection.places(self) -> List<Place> {
  var places = List<Place>()
  for stroke, spans in @strokes {
    for span in spans {
      for sample in span.from..span.to { places.push(Place { stroke, sample }) }
    }
  }

  places
}

// When each selected span was drawn, in order.
pub fn Selection.periods(self, recording: Recording) -> List<Period> {
  claim every i, spans in @strokes {
    every span in spans {
      any period in result { is_period_of(period, recording, i, span) }
    }
  }

  claim every period in result {
    any i, spans in @strokes {
      any span in spans { is_period_of(period, recording, i, span) }
    }
  }

  var periods = List<Period>()
  for stroke, spans in @strokes {
    samples = recording.strokes[stroke].samples
    for span in spans {
      periods.push(Period { from: samples[span.from].time, to: samples[span.to - 1].time })
    }
  }

  periods
}

spec fn is_period_of(period: Period, recording: Recording, stroke: Int, span: Span) -> Bool {
  0 <= stroke < recording.strokes.size
    and span.to <= recording.strokes[stroke].samples.size
    and period.from == recording.strokes[stroke].samples[span.from].time
    and period.to == recording.strokes[stroke].samples[span.to - 1].time
}

// From the first selected sample to the last.
pub fn Selection.extent(self, recording: Recording) -> Period? {
  periods = @periods(recording)
  Period { from: (try periods.first()).from, to: (try periods.last()).to }
}

// The sample that was taken nearest to a time.
pub fn sample_at(recording: Recording, time: Int) -> Place? {
  claim (result is none) == recording.strokes.is_empty()
  claim if result is some(place) {
    is_recorded(recording, place) and every stroke in recording.strokes {
      every sample in stroke.samples {
        (recorded(recording, place).time - time).abs() <= (sample.time - time).abs()
      }
    }
  }

  stroke =
    try recording.strokes.find_min_by(stroke => max(stroke.start() - time, time - stroke.end()))
  sample = try recording.strokes[stroke].samples.find_min_by(sample => (sample.time - time).abs())
  Place { stroke, sample }
}

// The next sample for a step of 1, or the previous for -1. It may be in another stroke.
pub fn neighbor(recording: Recording, place: Place, step: Int) -> Place? {
  sample = place.sample + step
  if 0 <= sample < recording.strokes[place.stroke].samples.size { return Place { ..place, sample } }
  stroke = place.stroke + step
  size = (try recording.strokes.get(stroke)).samples.size
  Place { stroke, sample: if step > 0 { 0 } else { size - 1 } }
}
