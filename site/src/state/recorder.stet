// Puts what the pointer draws on the person's own sheet.
import ../rules/capture { Capture, Pointer, Report }
import ../rules/pressure { shows_pressure }
import ../rules/recording { Stroke }
import ./desk
import ./focus
import ./zoom

var capture = Capture()

// The stroke that's being drawn.
pub live wet = @capture.wet

pub live has_pressure =
  @wet is some(stroke) and (desk.sensing.has(stroke.device) or shows_pressure(stroke))

pub fn press(pointer: Pointer, report: Report) {
  keep(@capture.make_way(pointer, report.stamp))
  if not @capture.press(pointer, report, desk.all_on_sheet) { return }
  focus.clear()
  zoom.show_all()
}

pub fn move(id: Int, reports: [Report]) { @capture.move(id, reports) }

pub fn lift(id: Int, report: Report) {
  move(id, [report])
  cancel(id)
}

pub fn cancel(id: Int) { keep(@capture.release(id)) }

pub fn drop_palm() { @capture.drop_palm() }

pub fn finish() { keep(@capture.finish()) }

// Only finished strokes outlast a reload.
task finish_on_leaving {
  loop {
    await Window.wait_for(["pagehide"])
    finish()
  }
}

fn keep(finished: Stroke?) {
  if finished is some(stroke) { desk.add_to_sheet(stroke) }
}
