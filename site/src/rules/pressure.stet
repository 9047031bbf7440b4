// Which devices have pressure, and where it's stuck at its ceiling.
import ./recording { Device, Pressure, Recording, Sample, Stroke, full_pressure, millisecond }
import ./spans { Span, are_apart, spans_of }

// A line that's this near to full pressure can't be seen to get wider.
pub const nearly_full = 9_900
const lowest_ceiling = 6_000
const shortest_plateau = 60 * millisecond

// A device that has no pressure keeps to one level, which a browser may mix with none and half.
fn is_level(pressure: Pressure) -> Bool { pressure != 0 and pressure != full_pressure / 2 }

pub fn shows_pressure(stroke: Stroke) -> Bool {
  claim result
    == (stroke.device != :mouse and any a in stroke.samples {
      any b in stroke.samples {
        is_level(a.pressure) and is_level(b.pressure) and a.pressure != b.pressure
      }
    })

  if stroke.device == :mouse { return false }
  first = stroke.samples.first_where(sample => is_level(sample.pressure)) else return false
  stroke.samples.any(sample => is_level(sample.pressure) and sample.pressure != first.pressure)
}

// One stroke is enough to tell, so a stroke that's at full pressure throughout is still believed.
pub fn has_pressure(recording: Recording, device: Device) -> Bool {
  recording.strokes.any(stroke => stroke.device == device and shows_pressure(stroke))
}

// A mouse has no pressure, and nor has a device that reports one value whenever it's down.
pub proof fn one_value_is_no_pressure(recording: Recording, device: Device, value: Pressure) {
  require every stroke in recording.strokes {
    if stroke.device == device and device != :mouse {
      every sample in stroke.samples { sample.pressure == value or sample.pressure == 0 }
    }
  }

  claim not has_pressure(recording, device)
}

// Nor is real pressure overlooked. Two levels in one stroke show it, however high the second is,
// unless one is the half that a browser gives when it doesn't know.
pub proof fn two_levels_are_pressure(recording: Recording, number: Int, light: Int, firm: Int) {
  require 0 <= number < recording.strokes.size and recording.strokes[number].device != :mouse
  require 0 < light < firm and light != 5_000 and firm != 5_000
  require any sample in recording.strokes[number].samples { sample.pressure == light }
  require any sample in recording.strokes[number].samples { sample.pressure == firm }
  claim has_pressure(recording, recording.strokes[number].device)
}

pub spec fn was_drawn_with_pressure(recording: Recording, stroke: Int) -> Bool {
  0 <= stroke < recording.strokes.size and has_pressure(recording, recording.strokes[stroke].device)
}

pub fn devices_with_pressure(recording: Recording) -> List<Device> {
  claim every device: Device { result.has(device) == has_pressure(recording, device) }

  Device.all.filter(device => has_pressure(recording, device))
}

// The parts of a stroke that leave ink.
pub fn inked_spans(samples: [Sample], has_pressure: Bool) -> List<Span> {
  require samples.size > 0

  if not has_pressure { return [Span { from: 0, to: samples.size }] }
  spans_of(samples.map(sample => sample.pressure > 0))
}

// Pressure is at a level or above it, for at least 60 ms, however seldom it's reported.
pub spec fn stays_at(samples: [Sample], level: Int, from: Int, to: Int) -> Bool {
  0 <= from < to <= samples.size
    and samples[to - 1].time - samples[from].time >= 60 * millisecond
    and every i in from..to { samples[i].pressure >= level }
}

// It stays there, and is lower just before and just after.
pub spec fn is_plateau(samples: [Sample], level: Int, from: Int, to: Int) -> Bool {
  stays_at(samples, level, from, to)
    and (from == 0 or samples[from - 1].pressure < level)
    and (to == samples.size or samples[to].pressure < level)
}

// The spans where pressure stays at a level or above it. Touching it for a moment does no harm.
pub fn plateaus(samples: [Sample], level: Pressure) -> List<Span> {
  claim every span in result { is_plateau(samples, level, span.from, span.to) }
  claim are_apart(result)

  // None is missed.
  claim every from in 0..samples.size {
    every to in 0..=samples.size {
      if is_plateau(samples, level, from, to) {
        any span in result { span.from == from and span.to == to }
      }
    }
  }

  spans_of(samples.map(sample => sample.pressure >= level))
    .filter(span => samples[span.to - 1].time - samples[span.from].time >= shortest_plateau)
}

// The pressure past which a device reports no more. A driver can set that below full, which shows
// when two of a pen's strokes flatten at the very same top. A finger's few levels do that by
// chance.
pub fn ceiling_of(recording: Recording, device: Device) -> Pressure {
  spec most = top_pen_pressure(recording)
  spec flat_strokes = recording.strokes.count(stroke => {
    stroke.device == :pen and not plateaus(stroke.samples, most).is_empty()
  })

  claim result
    == if device == :pen and 6_000 <= most < 9_900 and flat_strokes >= 2 { most } else { 9_900 }

  if device != :pen { return nearly_full }
  top = top_pen_pressure(recording)
  if not (lowest_ceiling <= top < nearly_full) { return nearly_full }
  flattened = recording.strokes.count(stroke => {
    stroke.device == :pen and not plateaus(stroke.samples, top).is_empty()
  })

  if flattened >= 2 { top } else { nearly_full }
}

fn top_pen_pressure(recording: Recording) -> Pressure {
  claim every stroke in recording.strokes {
    stroke.device != :pen or every sample in stroke.samples { sample.pressure <= result }
  }

  claim result == 0 or any stroke in recording.strokes {
    stroke.device == :pen and any sample in stroke.samples { sample.pressure == result }
  }

  var top: Pressure = 0
  for stroke in recording.strokes {
    if stroke.device != :pen { continue }
    for sample in stroke.samples { top = max(top, sample.pressure) }
  }

  top
}
