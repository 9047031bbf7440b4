part of dropouts

// Why a break between two pieces of ink is a break between two recorded samples.

spec fn Break.is_recorded_in(self, recording: Recording) -> Bool {
  @is_in(recording) and @suits_its_device(recording) and @has_recorded_headings(recording)
}

spec fn are_pieces_of(pieces: [Piece], recording: Recording) -> Bool {
  (every piece in pieces { piece.is_in(recording) })
    and are_in_order(pieces)
    and every stroke in 0..recording.strokes.size { cover(pieces, recording, stroke) }
}

proof fn along_is_recorded(recording: Recording, pieces: [Piece], gap: Break) {
  require are_pieces_of(pieces, recording) and gap.is_along(pieces)
  claim gap.is_recorded_in(recording)

  prove every to in 0..pieces.size {
    every from in 0..to {
      every i in 1..to + 1 - from {
        if are_joined(pieces, from, to) {
          break_in(pieces[from..to + 1], i).is_recorded_in(recording)
        }
      }
    }
  } by {
    if are_joined(pieces, from, to) {
      neighbors_make_a_break(recording, pieces, from + i, break_in(pieces[from..to + 1], i))
      headings_are_recorded(recording, pieces[from..to + 1], i)
    }
  }
}

proof fn neighbors_make_a_break(recording: Recording, pieces: [Piece], i: Int, gap: Break) {
  require are_pieces_of(pieces, recording) and 0 < i < pieces.size
  require pieces[i - 1].device == pieces[i].device
  require gap == break_between(pieces[i - 1], pieces[i], gap.arriving, gap.leaving)
  claim gap.is_in(recording) and gap.suits_its_device(recording)
}

proof fn headings_are_recorded(recording: Recording, run: [Piece], i: Int) {
  require (every piece in run { piece.is_in(recording) }) and are_in_order(run) and 0 < i < run.size
  claim break_in(run, i).has_recorded_headings(recording)

  spec gap = break_in(run, i)
  spec before = ink_of(run[..i])
  spec after = ink_of(run[i..])
  prove before == ink_of(run[..i - 1]) + run[i - 1].samples
  prove after == run[i].samples + ink_of(run[i + 1..])

  // The ink before the break ends at its last sample,
  prove before[before.size - 1] == recorded(recording, gap.last)

  // and the ink after it starts at its next.
  prove after[0] == recorded(recording, gap.next)
  prove every sample in before {
    any earlier: Place {
      is_inked(recording, earlier.stroke, earlier.sample)
        and not gap.last.is_before(earlier)
        and recorded(recording, earlier) == sample
    }
  } by {
    ink_is_recorded(recording, run[..i], sample)
  }

  prove every sample in after {
    any later: Place {
      is_inked(recording, later.stroke, later.sample)
        and not later.is_before(gap.next)
        and recorded(recording, later) == sample
    }
  } by {
    ink_is_recorded(recording, run[i..], sample)
  }

  // The heading out ends at a sample of the ink after the break.
  prove any sample in after { gap.leaving == after[0].at.to(sample.at) }
}

proof fn ink_is_recorded(recording: Recording, pieces: [Piece], sample: Sample) {
  require (every piece in pieces { piece.is_in(recording) }) and ink_of(pieces).has(sample)
  claim any piece in pieces {
    any place: Place {
      piece.has(place.stroke, place.sample) and recorded(recording, place) == sample
    }
  }

  spec piece = pieces.first_where(it => it.samples.has(sample)) else never
  spec place = Place {
    stroke: piece.stroke,
    sample: piece.from + (piece.samples.find(sample) else never),
  }

  prove piece.has(place.stroke, place.sample) and recorded(recording, place) == sample
}
