// Breaks in the ink, and which of them nobody meant.
import ./geometry { Vector, pixel }
import ./heading { heading_at_end, heading_at_start, way_in, way_out }
import ./ink { Place }
import ./pieces { Piece, are_in_order, cover, is_inked, is_recorded, pieces_of, recorded }
import ./pressure { was_drawn_with_pressure }
import ./recording { Pressure, Recording, Sample, longest_rest, millisecond }

part proofs/dropouts

// Nobody lifts a pen and puts it down again on purpose in this time.
pub const longest_dropout = 80 * millisecond

// Anything shorter than this has no direction to speak of.
const shortest_direction = 2 * pixel

// A rest that the clock has shortened is still far too long to be a dropout.
claim longest_rest > longest_dropout

// Where the ink stops and then starts again, because the pen lifted or its pressure fell to
// nothing.
pub data Break {
  last: Place,
  next: Place,
  duration: Int,
  // Which way the line was going, how the pen got across, and which way the line goes on.
  arriving: Vector,
  jump: Vector,
  leaving: Vector,
  // The firmer of the pressures on its two sides, if the device has pressure.
  pressure: Pressure?,
}

// Whether it was the pressure that failed, while the pen stayed down.
pub fn Break.is_fade(self) -> Bool { @last.stroke == @next.stroke }

// Only a device with pressure can fade, or be said to have pressed lightly or firmly.
pub spec fn Break.suits_its_device(self, recording: Recording) -> Bool {
  (not @is_fade() and @pressure is none) or was_drawn_with_pressure(recording, @last.stroke)
}

pub fn Break.is_dropout(self) -> Bool {
  claim if result {
    @duration <= 80 * millisecond and @arriving.points_along(@leaving)
  }

  // Hatching is never blamed on the pen, whether each line turns back or starts from behind.
  claim if @arriving.dot(@leaving) <= 0 { not result }
  claim if @jump.reaches(shortest_direction) and @arriving.dot(@jump) <= 0 { not result }

  // A brief gap in a line that goes on is never missed.
  claim if @duration <= 80 * millisecond
      and @arriving.reaches(2 * pixel)
      and @leaving.reaches(2 * pixel)
      and @arriving.points_along(@leaving)
      and (@arriving.points_along(@jump) or not @jump.reaches(2 * pixel)) {
    result
  }

  @duration <= longest_dropout
    and @arriving.reaches(shortest_direction)
    and @leaving.reaches(shortest_direction)
    and @arriving.points_along(@leaving)
    and (@arriving.points_along(@jump) or not @jump.reaches(shortest_direction))
}

// It runs from one sample of ink to the very next, which the same device made after a lift or a
// fade, and its figures are those two samples'.
pub spec fn Break.is_in(self, recording: Recording) -> Bool {
  is_inked(recording, @last.stroke, @last.sample)
    and is_inked(recording, @next.stroke, @next.sample)
    and (@last.stroke < @next.stroke or (@is_fade() and @last.sample + 1 < @next.sample))
    and (every place: Place {
      if @last.is_before(place) and place.is_before(@next) {
        not is_inked(recording, place.stroke, place.sample)
      }
    })
    and recording.strokes[@last.stroke].device == recording.strokes[@next.stroke].device
    and @duration == recorded(recording, @next).time - recorded(recording, @last).time
    and @jump == recorded(recording, @last).at.to(recorded(recording, @next).at)
}

// One heading runs from earlier ink to the break, and the other from the break to later ink.
pub spec fn Break.has_recorded_headings(self, recording: Recording) -> Bool {
  is_recorded(recording, @last)
    and is_recorded(recording, @next)
    and (any earlier: Place {
      is_inked(recording, earlier.stroke, earlier.sample)
        and not @last.is_before(earlier)
        and @arriving == recorded(recording, earlier).at.to(recorded(recording, @last).at)
    })
    and any later: Place {
      is_inked(recording, later.stroke, later.sample)
        and not later.is_before(@next)
        and @leaving == recorded(recording, @next).at.to(recorded(recording, later).at)
    }
}

// A speck has no direction of its own.
fn is_speck(piece: Piece) -> Bool {
  require piece.samples.size > 0
  claim result
    == not (way_out(piece.samples).reaches(2 * pixel) or way_in(piece.samples).reaches(2 * pixel))

  not heading_at_start(piece.samples).reaches(shortest_direction)
    and not heading_at_end(piece.samples).reaches(shortest_direction)
}

fn break_between(before: Piece, after: Piece, arriving: Vector, leaving: Vector) -> Break {
  (last, next) = (before.samples[before.samples.size - 1], after.samples[0])
  Break {
    last: Place { stroke: before.stroke, sample: before.from + before.samples.size - 1 },
    next: Place { stroke: after.stroke, sample: after.from },
    duration: next.time - last.time,
    arriving,
    jump: last.at.to(next.at),
    leaving,
    pressure: if before.has_pressure { max(last.pressure, next.pressure) } else { none },
  }
}

spec fn ink_of(pieces: [Piece]) -> [Sample] { pieces.flat_map(piece => piece.samples.list()) }

// The break before piece `i` of a run, whose headings are those of all the ink on each side of it.
spec fn break_in(run: [Piece], i: Int) -> Break {
  require 0 < i < run.size and every piece in run { piece.samples.size > 0 }

  break_between(run[i - 1], run[i], way_in(ink_of(run[..i])), way_out(ink_of(run[i..])))
}

// One device drew it all, and it never stops for long or turns aside.
spec fn is_one_line(run: [Piece]) -> Bool {
  require every piece in run { piece.samples.size > 0 }

  (every piece in run { piece.device == run[0].device }) and every i in 1..run.size {
    break_in(run, i).duration <= 80 * millisecond
      and break_in(run, i).arriving.points_along(break_in(run, i).leaving)
  }
}

// The breaks from one line to the next, through any specks. Their headings reach across the specks,
// so they only count if all of this ink is one line, which never stops for long or turns aside.
fn breaks_along(run: [Piece]) -> List<Break> {
  proved require run.size > 1 and every piece in run { piece.samples.size > 0 }
  claim result.size == if is_one_line(run) { run.size - 1 } else { 0 }
  claim every i, gap in result { gap == break_in(run, i + 1) }

  if run.any(piece => piece.device != run[0].device) { return [] }
  ink = run.flat_map(piece => piece.samples.list())
  var found = List<Break>(), drawn = 0
  for i in 1..run.size {
    invariant drawn == ink_of(run[..i - 1]).size and found.size == i - 1
    invariant every j, gap in found {
      gap == break_in(run, j + 1)
        and gap.duration <= longest_dropout
        and gap.arriving.points_along(gap.leaving)
    }

    drawn += run[i - 1].samples.size
    prove ink == ink_of(run[..i]) + ink_of(run[i..])
    prove drawn == ink_of(run[..i]).size
    gap = break_between(
      run[i - 1],
      run[i],
      heading_at_end(ink[..drawn]),
      heading_at_start(ink[drawn..]),
    )
    if gap.duration > longest_dropout or not gap.arriving.points_along(gap.leaving) { return [] }
    found.push(gap)
  }

  found
}

// These two pieces are lines with only specks between them, and it's all one line.
spec fn are_joined(pieces: [Piece], from: Int, to: Int) -> Bool {
  require every piece in pieces { piece.samples.size > 0 }

  0 <= from < to < pieces.size
    and not is_speck(pieces[from])
    and not is_speck(pieces[to])
    and (every i in from + 1..to { is_speck(pieces[i]) })
    and is_one_line(pieces[from..to + 1])
}

// It's one of the breaks between two lines that are joined.
spec fn Break.is_along(self, pieces: [Piece]) -> Bool {
  require every piece in pieces { piece.samples.size > 0 }

  any to in 0..pieces.size {
    any from in 0..to {
      are_joined(pieces, from, to)
        and any i in 1..to + 1 - from { self == break_in(pieces[from..to + 1], i) }
    }
  }
}

// They're in order, so none comes twice.
spec fn come_in_turn(gaps: [Break]) -> Bool {
  every later in 0..gaps.size {
    every earlier in 0..later { gaps[earlier].last.is_before(gaps[later].last) }
  }
}

// Every break that has a line somewhere before it and after it, and that could be a dropout.
fn breaks(pieces: [Piece]) -> List<Break> {
  proved require are_in_order(pieces) and every piece in pieces { piece.samples.size > 0 }
  claim come_in_turn(result)
  claim every gap in result { gap.is_along(pieces) }
  claim every gap: Break {
    if gap.is_along(pieces) { result.has(gap) }
  }

  var found = List<Break>()
  var last_line: Int? = none
  for i, piece in pieces {
    invariant if last_line is some(from) { 0 <= from < i and not is_speck(pieces[from]) }
    invariant every j in (last_line else -1) + 1..i { is_speck(pieces[j]) }
    invariant come_in_turn(found) and every gap in found { gap.is_along(pieces) }
    invariant every gap in found {
      last_line is some(from)
        and gap.last.is_before(Place { stroke: pieces[from].stroke, sample: pieces[from].from })
    }

    invariant every to in 0..i {
      every from in 0..to {
        if are_joined(pieces, from, to) {
          every j in 1..to + 1 - from { found.has(break_in(pieces[from..to + 1], j)) }
        }
      }
    }

    if is_speck(piece) { continue }
    if last_line is some(from) {
      along = breaks_along(pieces[from..i + 1])

      // Each is at the end of its own piece, which keeps them in order.
      prove every j, gap in along {
        gap.last.stroke == pieces[from + j].stroke and gap.last.sample == pieces[from + j].to() - 1
      }

      prove come_in_turn(along)
      prove every earlier in found {
        every later in along { earlier.last.is_before(later.last) }
      }

      found.append(along)
    }

    last_line = i
  }

  found
}

pub fn dropouts(recording: Recording) -> List<Break> {
  // They're all of the breaks along joined lines that pass the rule, and nothing else.
  claim every gap: Break {
    result.has(gap) == (gap.is_along(pieces_of(recording)) and gap.is_dropout())
  }

  claim come_in_turn(result)
  claim every found in result { found.is_dropout() }
  claim every found in result { found.is_in(recording) and found.suits_its_device(recording) }
  claim every found in result { found.has_recorded_headings(recording) }

  pieces = pieces_of(recording)
  all = breaks(pieces)
  prove every gap in all { gap.is_recorded_in(recording) } by {
    along_is_recorded(recording, pieces, gap)
  }

  all.filter(found => found.is_dropout())
}
