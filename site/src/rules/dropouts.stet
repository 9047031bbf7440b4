// Breaks in the ink, and which of them nobody meant.
import ./geometry { Vector, pixel }
import ./heading { heading_at_end, heading_at_start }
import ./ink { Place }
import ./pieces { Piece, is_recorded, pieces_of, recorded }
import ./pressure { was_drawn_with_pressure }
import ./recording { Pressure, Recording, longest_rest, millisecond }

// Nobody lifts a pen and puts it down again on purpose in this time.
pub const longest_dropout = 80 * millisecond

// Anything shorter than this has no direction to speak of.
const shortest_direction = 2 * pixel

// A rest that the clock has shortened is still far too long to be a dropout.
claim longest_rest > longest_dropout

// Where the ink stops and then starts again, because the pen lifted or its pressure fell to
// nothing.
pub data Break {
  last: Place,
  next: Place,
  duration: Int,
  // Which way the line was going, how the pen got across, and which way the line goes on.
  arriving: Vector,
  jump: Vector,
  leaving: Vector,
  // The firmer of the pressures on its two sides, if the device has pressure.
  pressure: Pressure?,
}

// Whether it was the pressure that failed, while the pen stayed down.
pub fn Break.is_fade(self) -> Bool { @last.stroke == @next.stroke }

// Only a device with pressure can fade, or be said to have pressed lightly or firmly.
pub spec fn Break.suits_its_device(self, recording: Recording) -> Bool {
  (not @is_fade() and @pressure is none) or was_drawn_with_pressure(recording, @last.stroke)
}

pub fn Break.is_dropout(self) -> Bool {
  claim if result {
    @duration <= longest_dropout and @arriving.points_along(@leaving)
  }

  // Hatching is never blamed on the pen, whether each line turns back or starts from behind.
  claim if @arriving.dot(@leaving) <= 0 { not result }
  claim if @jump.reaches(shortest_direction) and @arriving.dot(@jump) <= 0 { not result }

  // A brief gap in a straight line is never missed.
  claim if @duration <= longest_dropout
      and @arriving.reaches(shortest_direction)
      and @jump == @arriving
      and @leaving == @arriving {
    result
  }

  @duration <= longest_dropout
    and @arriving.reaches(shortest_direction)
    and @leaving.reaches(shortest_direction)
    and @arriving.points_along(@leaving)
    and (@arriving.points_along(@jump) or not @jump.reaches(shortest_direction))
}

// The break's figures are those of the two recorded samples that it names.
pub spec fn Break.is_in(self, recording: Recording) -> Bool {
  is_recorded(recording, @last)
    and is_recorded(recording, @next)
    and @duration == recorded(recording, @next).time - recorded(recording, @last).time
    and @jump == recorded(recording, @last).at.to(recorded(recording, @next).at)
}

// A speck has no direction of its own.
fn is_speck(piece: Piece) -> Bool {
  not heading_at_start(piece.samples).reaches(shortest_direction)
    and not heading_at_end(piece.samples).reaches(shortest_direction)
}

fn break_between(before: Piece, after: Piece, arriving: Vector, leaving: Vector) -> Break {
  (last, next) = (before.samples[before.samples.size - 1], after.samples[0])
  Break {
    last: Place { stroke: before.stroke, sample: before.from + before.samples.size - 1 },
    next: Place { stroke: after.stroke, sample: after.from },
    duration: next.time - last.time,
    arriving,
    jump: last.at.to(next.at),
    leaving,
    pressure: if before.has_pressure { max(last.pressure, next.pressure) } else { none },
  }
}

// The breaks from one line to the next, through any specks. Their headings reach across the specks,
// so they only count if all of this ink is one line, which never stops for long or turns aside.
fn breaks_along(run: [Piece]) -> List<Break> {
  if run.any(piece => piece.device != run[0].device) { return [] }
  ink = run.flat_map(piece => piece.samples.list())
  var found = List<Break>(), drawn = 0
  for i in 1..run.size {
    drawn += run[i - 1].samples.size
    gap = break_between(
      run[i - 1],
      run[i],
      heading_at_end(ink[..drawn]),
      heading_at_start(ink[drawn..]),
    )
    if gap.duration > longest_dropout or not gap.arriving.points_along(gap.leaving) { return [] }
    found.push(gap)
  }

  found
}

// Every break that has a line somewhere before it and after it, and that could be a dropout.
fn breaks(recording: Recording) -> List<Break> {
  claim every gap in result { gap.is_in(recording) and gap.suits_its_device(recording) }

  pieces = pieces_of(recording)
  var found = List<Break>()
  var last_line: Int? = none
  for i, piece in pieces {
    if is_speck(piece) { continue }
    if last_line is some(from) { found.append(breaks_along(pieces[from..i + 1])) }
    last_line = i
  }

  found
}

pub fn dropouts(recording: Recording) -> List<Break> {
  claim every found in result { found.is_dropout() }
  claim every found in result { found.is_in(recording) and found.suits_its_device(recording) }

  breaks(recording).filter(found => found.is_dropout())
}
