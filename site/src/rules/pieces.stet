// A recording's ink, cut wherever the pen lifted or its pressure fell to nothing.
import ./ink { Place }
import ./pressure { devices_with_pressure, inked_spans, was_drawn_with_pressure }
import ./recording { Device, Recording, Sample }

pub spec fn is_recorded(recording: Recording, place: Place) -> Bool {
  0 <= place.stroke < recording.strokes.size
    and 0 <= place.sample < recording.strokes[place.stroke].samples.size
}

pub spec fn recorded(recording: Recording, place: Place) -> Sample {
  recording.strokes[place.stroke].samples[place.sample]
}

// There's such a sample, and it either pressed or came from a device that can't tell.
pub spec fn is_inked(recording: Recording, stroke: Int, sample: Int) -> Bool {
  0 <= stroke < recording.strokes.size
    and 0 <= sample < recording.strokes[stroke].samples.size
    and (recording.strokes[stroke].samples[sample].pressure > 0
      or not was_drawn_with_pressure(recording, stroke))
}

// An unbroken piece of ink.
pub data Piece { stroke: Int, device: Device, has_pressure: Bool, from: Int, samples: [Sample] }

pub spec fn Piece.to(self) -> Int { @from + @samples.size }

pub spec fn Piece.has(self, stroke: Int, sample: Int) -> Bool {
  stroke == @stroke and @from <= sample < @to()
}

// Its samples are the recorded ones, they all left ink, and those on either side didn't.
pub spec fn Piece.is_in(self, recording: Recording) -> Bool {
  0 <= @stroke < recording.strokes.size
    and 0 <= @from < @to() <= recording.strokes[@stroke].samples.size
    and @samples == recording.strokes[@stroke].samples[@from..@to()]
    and @device == recording.strokes[@stroke].device
    and @has_pressure == was_drawn_with_pressure(recording, @stroke)
    and (every sample in @from..@to() { is_inked(recording, @stroke, sample) })
    and not is_inked(recording, @stroke, @from - 1)
    and not is_inked(recording, @stroke, @to())
}

pub spec fn Piece.is_before(self, other: Piece) -> Bool {
  @stroke < other.stroke or (@stroke == other.stroke and @to() < other.from)
}

pub spec fn are_in_order(pieces: [Piece]) -> Bool {
  every later in 0..pieces.size {
    every earlier in 0..later { pieces[earlier].is_before(pieces[later]) }
  }
}

// No ink of this stroke is left out.
pub spec fn cover(pieces: [Piece], recording: Recording, stroke: Int) -> Bool {
  every sample in 0..recording.strokes[stroke].samples.size {
    if is_inked(recording, stroke, sample) {
      any piece in pieces { piece.has(stroke, sample) }
    }
  }
}

pub fn pieces_of(recording: Recording) -> List<Piece> {
  claim every piece in result { piece.is_in(recording) }
  claim are_in_order(result)
  claim every stroke in 0..recording.strokes.size { cover(result, recording, stroke) }

  sensing = devices_with_pressure(recording)
  var found = List<Piece>()
  for i, stroke in recording.strokes {
    invariant every piece in found { piece.is_in(recording) and piece.stroke < i }

    found.append(pieces_of_stroke(recording, i, sensing.has(stroke.device)))
  }

  found
}

fn pieces_of_stroke(recording: Recording, number: Int, has_pressure: Bool) -> List<Piece> {
  proved require 0 <= number < recording.strokes.size
  proved require has_pressure == was_drawn_with_pressure(recording, number)
  claim every piece in result { piece.is_in(recording) and piece.stroke == number }
  claim are_in_order(result) and cover(result, recording, number)

  stroke = recording.strokes[number]
  var found = List<Piece>()
  for span in inked_spans(stroke.samples, has_pressure) {
    samples = stroke.samples[span.from..span.to]
    found.push(Piece {
      stroke: number,
      device: stroke.device,
      has_pressure,
      from: span.from,
      samples,
    })
  }

  found
}
