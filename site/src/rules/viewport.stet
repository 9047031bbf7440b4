// Which part of the timeline shows.
import ./recording { Time, millisecond, second }
import ./period { Period }

pub const closest_view = 40 * millisecond

// The timeline grows in steps, so that it holds still while a stroke is drawn.
const growth = 2 * second

pub fn timeline_length(end: Time) -> Int {
  claim result > end and result >= closest_view

  (end / growth + 1) * growth
}

// The nearest period to the wanted one that fits on the timeline.
pub fn fitted(wanted: Period, length: Int) -> Period {
  require length >= closest_view
  claim 0 <= result.from and result.from + closest_view <= result.to and result.to <= length

  // Nothing that was asked for is left out of view.
  claim if 0 <= wanted.from <= wanted.to <= length {
    result.from <= wanted.from and wanted.to <= result.to
  }

  size = wanted.size().clamp(closest_view, length)
  from = (wanted.from - (size - wanted.size()) / 2).clamp(0, length - size)
  Period { from, to: from + size }
}

// A view of the target, with some room on each side.
pub fn framing(target: Period, length: Int) -> Period {
  require length >= closest_view
  claim if 0 <= target.from <= target.to <= length {
    result.from <= target.from and target.to <= result.to
  }

  room = max(target.size() / 4, 150 * millisecond)
  fitted(Period { from: max(target.from - room, 0), to: min(target.to + room, length) }, length)
}

// Magnifies a view about the time that's `share` of the way across it, which stays where it is.
pub fn zoomed(shown: Period, share: F64, scale: F64, length: Int) -> Period {
  size = (F64(shown.size()) / scale).round().to_int_clamped(closest_view, length)
  from = shown.time_at(share) - (share * F64(size)).round().to_int_clamped()
  fitted(Period { from, to: from + size }, length)
}

pub fn centered(shown: Period, middle: Int, length: Int) -> Period {
  from = middle - shown.size() / 2
  fitted(Period { from, to: from + shown.size() }, length)
}

// The first of 1, 2, 5, 10, 20 and so on that's at least `least`.
pub fn round_up(least: Int) -> Int {
  var power = 1
  while 5 * power < least { power *= 10 }
  if power >= least { power } else if 2 * power >= least { 2 * power } else { 5 * power }
}

// Round times to label, of which there are nine at most.
pub fn ticks(shown: Period) -> List<Int> {
  step = round_up(shown.size().ceil_div(8))
  first = shown.from.ceil_div(step)
  List.filled_by(shown.to / step + 1 - first, i => (first + i) * step)
}
