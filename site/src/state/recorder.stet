// Turns what the pointer reports into strokes on the person's own sheet.
import ../rules/geometry { Point }
import ../rules/pressure { shows_pressure }
import ../rules/recording {
  Device, Sample, Stroke, Time, full_pressure, latest, longest_rest, millisecond,
}
import ./desk
import ./focus
import ./zoom

// One report from the browser. `stamp` is in milliseconds on its clock, and `pressure` is 0 to 1.
pub data Report { stamp: F64, at: Point, pressure: F64 }

// The stroke that's being drawn, and the pointer that's drawing it.
pub var wet: Stroke? = none
var pointer = 0

// The browser's times for the start of that stroke, and for the end of the one before it.
var first_stamp = 0.0
var last_stamp: F64? = none

pub live has_pressure =
  @wet is some(stroke) and (desk.sensing.has(stroke.device) or shows_pressure(stroke))

// Only one pointer draws at a time. A pen takes over from a finger, which was a palm landing first.
pub fn press(id: Int, device: Device, report: Report) {
  if @wet is some(stroke) {
    if stroke.device == :touch and device == :pen {
      @wet = none
    } else if id == @pointer or (device == :pen and stroke.device == :pen) {
      // Its lift was never reported. A pen may have a new id each time that it comes near.
      finish()
    } else {
      return
    }
  }

  rest = @last_stamp.map(stamp => microseconds(report.stamp - stamp)) else longest_rest
  @wet = Stroke(device, sample_of(report, desk.sheet.recording.time_after(rest)))
  @pointer = id
  @first_stamp = report.stamp
  focus.clear()
  zoom.show_all()
}

pub fn move(id: Int, reports: [Report]) {
  if id != @pointer { return }
  if edit @wet is some(stroke) {
    for report in reports {
      elapsed = microseconds(report.stamp - @first_stamp)
      stroke.add(sample_of(report, min(stroke.start() + elapsed, latest)))
    }
  }
}

pub fn lift(id: Int, report: Report) {
  move(id, [report])
  cancel(id)
}

// A stroke that's interrupted keeps all that was drawn of it.
pub fn cancel(id: Int) {
  if id == @pointer { finish() }
}

pub fn finish() {
  stroke = @wet.take() else return
  @last_stamp = @first_stamp + F64(stroke.end() - stroke.start()) / F64(millisecond)
  desk.add_to_sheet(stroke)
}

fn microseconds(ms: F64) -> Time { (ms * F64(millisecond)).round().to_int_clamped(0, latest) }

fn sample_of(report: Report, time: Time) -> Sample {
  pressure = (report.pressure * F64(full_pressure)).round().to_int_clamped(0, full_pressure)
  Sample { time, at: report.at, pressure }
}
