import ./dropouts { dropouts }
import ./geometry { pixel }
import ./helpers { point }

// A capture and its recording, joined as the page joins them. Times are in ms, and places in px.
data Sheet { capture: Capture = Capture(), recording: Recording = Recording() }

fn report(ms: Int, x: Int) -> Report { Report { stamp: F64(ms), at: point(x, 0), pressure: 0.4 } }

fn Sheet.keep(edit self, finished: Stroke?) {
  if finished is some(stroke) and not @recording.add(stroke) { panic("strokes come in order") }
}

fn Sheet.press(edit self, pointer: Pointer, ms: Int, x: Int) {
  @keep(@capture.make_way(pointer, F64(ms)))
  _ = @capture.press(pointer, report(ms, x), @recording)
}

// It goes 20 px to the right in 10 ms, and doesn't lift.
fn Sheet.draw(edit self, pointer: Pointer, ms: Int, x: Int) {
  @press(pointer, ms, x)
  @capture.move(pointer.id, [report(ms + 10, x + 20)])
}

// The time and the place of each sample of each stroke, once any that's wet is finished.
fn Sheet.strokes(edit self) -> List<List<(Int, Int)>> {
  @keep(@capture.finish())
  @recording.strokes.map(
    it => it.samples.map(sample => (sample.time / millisecond, sample.at.x / pixel))
  )
}

fn pen(id: Int) -> Pointer { Pointer { id, device: :pen, is_alone: false } }

fn finger(id: Int, is_alone: Bool = false) -> Pointer { Pointer { id, device: :touch, is_alone } }

const mouse = Pointer { id: 1, device: :mouse, is_alone: true }

test "after a lift that's never reported, the next press keeps that stroke and starts another" {
  (first, next) = each(
    (pen(2), pen(2)),
    (pen(2), pen(3)),
    (mouse, mouse),
    (finger(4), finger(4)),
    (finger(4), finger(5, is_alone: true)),
  )
  var sheet = Sheet {}
  sheet.draw(first, 7000, 0)
  sheet.draw(next, 7050, 300)
  expect sheet.strokes() == [[(0, 0), (10, 20)], [(50, 300), (60, 320)]]
}

test "the rest after a lost lift is timed from the last sample, so only a brief one is a dropout" {
  (rest, count) = each((80, 1), (81, 0), (3_600_000, 0))
  var sheet = Sheet {}
  sheet.draw(pen(2), 7000, 0)
  sheet.draw(pen(3), 7010 + rest, 30)
  expect sheet.strokes().size == 2 and dropouts(sheet.recording).size == count
}

test "a lift that comes late, with the pen's old id, doesn't end its new stroke" {
  var sheet = Sheet {}
  sheet.draw(pen(2), 0, 0)
  sheet.draw(pen(3), 50, 300)
  sheet.capture.move(2, [report(65, 20)])
  expect sheet.capture.release(2) is none
  sheet.capture.move(3, [report(70, 340)])
  expect sheet.strokes()[1] == [(50, 300), (60, 320), (70, 340)]
}

test "a pen isn't shut out by a mouse whose lift was lost" {
  var sheet = Sheet {}
  sheet.draw(mouse, 0, 0)
  sheet.draw(pen(2), 3000, 300)
  expect sheet.strokes() == [[(0, 0), (10, 20)], [(610, 300), (620, 320)]]
}

test "no lost lift shuts out any pointer for good" {
  var sheet = Sheet {}
  sheet.draw(Pointer { id: 2, device: each(Device.all), is_alone: true }, 0, 0)
  sheet.draw(
    Pointer { id: 3, device: each(Device.all), is_alone: true },
    each(5010, 3_600_000),
    300,
  )
  expect sheet.strokes().last().map(stroke => stroke.map(it => it.1)) == [300, 320]
}

test "a palm leaves no ink, whether it lands before the pen or after" {
  var sheet = Sheet {}
  sheet.draw(finger(4), 0, 800)
  sheet.draw(pen(2), 20, 0)
  sheet.draw(finger(5, is_alone: true), each(40, 5029), 900)
  expect sheet.strokes() == [[(0, 0), (10, 20)]]
}

type Who = pen | mouse | finger | other_finger
type Step = press(Who) | move(Who) | release(Who)

table pointer_for(who: Who) -> Pointer {
  :pen          => pen(2)
  :mouse        => mouse
  :finger       => finger(4)
  :other_finger => finger(5)
}

// How many ms a stroke may be quiet before another pointer ends it.
table patience(drawing: Who, landing: Who) -> Int? {
  :pen                     | :finger or :other_finger => 5000
  :finger or :other_finger | :finger or :other_finger => none
  _                        | _                        => 600
}

// Any event may be missing or come twice, and the browser's clock may step back.
test "with several pointers at once, each stroke has all of one pointer's reports and no other's" (
  steps: List<(Step, i8)>,
) {
  var sheet = Sheet {}, ms = 0, heard_at = 0
  var expected = List<(Device, List<Int>)>()
  var drawing: Who? = none
  for x, (step, wait) in steps {
    ms += wait
    match step {
      :press(who) => {
        sheet.press(pointer_for(who), ms, x)
        is_palm = who == :pen and (drawing == :finger or drawing == :other_finger)
        if is_palm { _ = expected.pop() }
        has_gone_quiet =
          drawing is some(other) and patience(other, who) is some(limit) and ms - heard_at >= limit
        if is_palm or has_gone_quiet or drawing is none or drawing == who {
          heard_at = ms
          expected.push((pointer_for(who).device, [x]))
          drawing = who
        }
      }
      :move(who) => {
        sheet.capture.move(pointer_for(who).id, [report(ms, x)])
        if drawing == who {
          expected[expected.size - 1].1.push(x)
          heard_at = max(heard_at, ms)
        }
      }
      :release(who) => {
        sheet.keep(sheet.capture.release(pointer_for(who).id))
        if drawing == who { drawing = none }
      }
    }
  }

  sheet.keep(sheet.capture.finish())
  expect sheet.recording.strokes.map(
    it => (it.device, it.samples.map(sample => sample.at.x / pixel))
  ) == expected
}
