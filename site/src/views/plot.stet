// The part of the timeline that has the traces, and what the pointer does there.
import extra/gestures { Motion }
import ../rules/period { Period }
import ../rules/traces { Lane }
import ../state/desk
import ../state/focus
import ../state/zoom
import ./lanes { LaneTraces }
import ./selecting_area { SelectingArea }

fn time_of(event: PointerEvent) -> Int {
  zoom.shown.time_at((event.x / event.width).clamp(0.0, 1.0))
}

// The wheel zooms, and a sideways swipe on a trackpad slides.
fn turn_wheel(event: PointerEvent) {
  event.prevent_default()
  is_sideways = event.dx.abs() > event.dy.abs()
  follow(gestures.wheel(event, always_zooms: not is_sideways), event.width)
}

fn follow(motion: Motion, width: F64) {
  zoom.slide_by(motion.dx / width)
  zoom.zoom_by(motion.scale, share: motion.x / width)
}

// One pointer selects, and two fingers zoom.
pub view Plot(...div) {
  <SelectingArea
    role="img"
    aria-label="Traces of pressure, speed and wobble"
    locate={time_of}
    on.hover={focus.hover(focus.place_at_time(time_of(value)))}
    on.tap={focus.pick_at_time(time_of(value))}
    on.sweep={focus.sweep_along(value.0, value.1)}
    on.pinch={follow(value.0, value.1)}
    on.stray_lift={focus.finish_sweep()}
    on.wheel={turn_wheel(event)}
    ...
  >
    <Bands/>
    for lane in Lane.all { <LaneTraces lane={lane}/> }
  </SelectingArea>
}

view Bands() {
  for number in 1..desk.takes.all.size {
    time = desk.takes.border(number)
    <Band class="border" period={Period { from: time, to: time }} within={zoom.shown}/>
  }
  if focus.sweep is some(:period(_, period)) {
    <Band class="sweep" period={period} within={zoom.shown}/>
  }
  for i, period in focus.selection.periods(desk.analysis.recording) key i {
    <Band class="selected" period={period} within={zoom.shown}/>
  }
  if focus.cursor is some(place) {
    time = desk.sample_in(place).time
    <Band class="cursor" period={Period { from: time, to: time }} within={zoom.shown}/>
  }
}

// A box that covers a period, in a strip that shows `within`.
pub view Band(period: Period, within: Period, children: view() = view() {}, ...div) {
  live left = max(within.share_at(period.from), -0.01)
  live right = min(within.share_at(period.to), 1.01)

  if within.overlaps(period) {
    <div
      style.left="{(100.0 * @left).round_to(3)}%"
      style.width="{(100.0 * (@right - @left)).round_to(3)}%"
      ...
    >
      children()
    </div>
  }
}
