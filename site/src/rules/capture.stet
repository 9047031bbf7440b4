// Turns what pointers report into strokes. Only one pointer draws at a time.
import ./geometry { Point }
import ./recording {
  Device, Recording, Sample, Stroke, Time, full_pressure, latest, longest_rest, millisecond, second,
}

// A finger that lands while a pen pauses is most likely a palm, so it has to wait this long.
pub const longest_pen_pause = 5 * second

// One report from the browser. `stamp` is in milliseconds on its clock, and `pressure` is 0 to 1.
pub data Report { stamp: F64, at: Point, pressure: F64 }

// `is_alone` means that no other pointer of its kind was down as it landed.
pub data Pointer { id: Int, device: Device, is_alone: Bool }

pub type Capture {
  // The stroke that's being drawn, and the pointer that's drawing it.
  pub readonly wet: Stroke? = none,
  drawn_by: Int = 0,
  // The browser's times for the start of that stroke, and for the end of the one before it.
  first_stamp: F64 = 0.0,
  last_stamp: F64? = none,
}

pub fn Capture.new() -> Capture { Capture {} }

// Call this as a pointer lands, before `press`. It returns a stroke whose lift was never reported.
pub fn Capture.make_way(edit self, pointer: Pointer, stamp: F64) -> Stroke? {
  // A stroke goes on, or is handed over whole. Only a palm's is ever lost.
  claim if old @wet is some(stroke) {
    if stroke.device == :touch and pointer.device == :pen {
      @wet is none and result is none
    } else {
      (@wet == stroke and result is none) or (@wet is none and result == stroke)
    }
  } else {
    @wet is none and result is none
  }

  // A pointer is never shut out by a stroke that must be over. A pen may have a new id each time.
  spec is_same_kind = (old @wet)?.device == pointer.device
  claim if pointer.id == old @drawn_by
      or (is_same_kind and (pointer.device == :pen or pointer.is_alone)) {
    @wet is none
  }

  // Any other stroke gives way just when it has gone quiet, and a second finger never ends it.
  claim if old @wet is some(stroke) and pointer.id != old @drawn_by {
    quiet = microseconds(stamp - old @first_stamp) - (stroke.end() - stroke.start())
    match (stroke.device, pointer.device) {
      (:pen, :touch) => (@wet is none) == (quiet >= 5 * second)
      (:touch, :touch) => (@wet is none) == pointer.is_alone
      (:touch, :pen) | (:pen, :pen) | (:mouse, :mouse) => true
      else => (@wet is none) == (quiet >= 600 * millisecond)
    }
  }

  device = try @wet?.device
  if device == :touch and pointer.device == :pen {
    @wet = none
    return none
  }

  is_over = if device == pointer.device {
    device == :pen or pointer.is_alone
  } else {
    patience = if device == :pen and pointer.device == :touch {
      longest_pen_pause
    } else {
      longest_rest
    }

    (try @silence_at(stamp)) >= patience
  }

  if is_over or pointer.id == @drawn_by { @finish() } else { none }
}

// Call this as a pen lands somewhere other than on the sheet.
pub fn Capture.drop_palm(edit self) {
  claim @wet == if (old @wet)?.device == :touch { none } else { old @wet }

  if @wet?.device == :touch { @wet = none }
}

// How long it is since the last sample of the stroke that's being drawn.
fn Capture.silence_at(self, stamp: F64) -> Int? {
  stroke = try @wet
  microseconds(stamp - @first_stamp) - (stroke.end() - stroke.start())
}

// Starts a stroke that will follow the recording's, unless another pointer is drawing.
pub fn Capture.press(edit self, pointer: Pointer, report: Report, recording: Recording) -> Bool {
  claim result == (old @wet is none)
  claim if not result { identical(self, old self) }
  claim if result {
    @drawn_by == pointer.id
      and @wet is some(stroke)
      and stroke.device == pointer.device
      and stroke.samples.size == 1
      and is_as_reported(stroke.samples[0], report)
      and stroke.start() >= recording.end()
  }

  if @wet is not none { return false }
  rest = @last_stamp.map(stamp => microseconds(report.stamp - stamp)) else longest_rest
  @wet = Stroke(pointer.device, sample_of(report, recording.time_after(rest)))
  @drawn_by = pointer.id
  @first_stamp = report.stamp
  true
}

pub fn Capture.move(edit self, id: Int, reports: [Report]) {
  claim @drawn_by == old @drawn_by

  // Each report of the pointer that's drawing adds one sample, and no other pointer's adds any.
  claim if id == @drawn_by and old @wet is some(before) {
    @wet is some(stroke) and goes_on_with(stroke, before, reports)
  } else {
    identical(self, old self)
  }

  if id != @drawn_by { return }
  if edit @wet is some(stroke) {
    for report in reports {
      elapsed = microseconds(report.stamp - @first_stamp)
      stroke.add(sample_of(report, min(stroke.start() + elapsed, latest)))
    }
  }
}

// A stroke that's interrupted keeps all that was drawn of it.
pub fn Capture.release(edit self, id: Int) -> Stroke? {
  claim if id == old @drawn_by {
    result == old @wet and @wet is none
  } else {
    result is none and identical(self, old self)
  }

  if id == @drawn_by { @finish() } else { none }
}

pub fn Capture.finish(edit self) -> Stroke? {
  claim result == old @wet and @wet is none

  stroke = try @wet.take()
  @last_stamp = @first_stamp + F64(stroke.end() - stroke.start()) / F64(millisecond)
  stroke
}

spec fn goes_on_with(stroke: Stroke, before: Stroke, reports: [Report]) -> Bool {
  stroke.device == before.device
    and stroke.samples.size == before.samples.size + reports.size
    and stroke.samples[..before.samples.size] == before.samples
    and every i, report in reports {
      is_as_reported(stroke.samples[before.samples.size + i], report)
    }
}

spec fn is_as_reported(sample: Sample, report: Report) -> Bool {
  sample.at == report.at
    and sample.pressure == (report.pressure * 10_000.0).round().to_int_clamped(0, 10_000)
}

pub fn microseconds(ms: F64) -> Time { (ms * F64(millisecond)).round().to_int_clamped(0, latest) }

fn sample_of(report: Report, time: Time) -> Sample {
  pressure = (report.pressure * F64(full_pressure)).round().to_int_clamped(0, full_pressure)
  Sample { time, at: report.at, pressure }
}
