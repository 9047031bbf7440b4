// What the pointer does on the paper, with each tool.
import browser
import ../rules/capture { Pointer, Report }
import ../rules/geometry { Point, farthest, paper_width, to_pixels }
import ../rules/ink { Area, Place }
import ../rules/recording { Device }
import ../state/desk
import ../state/focus
import ../state/recorder
import ./contact { browser_event, is_alone, is_hovering, start_drag }
import ./selecting_area { SelectingArea }

// Ink can be picked from this many of the screen's pixels away.
const pick_reach = 12.0

fn point_of(event: PointerEvent, dx: F64 = 0.0, dy: F64 = 0.0) -> Point {
  scale = to_pixels(paper_width) / event.width
  Point.from_pixels((event.x + dx) * scale, (event.y + dy) * scale)
}

fn pointer_of(event: PointerEvent) -> Pointer {
  device: Device = if event.pen { :pen } else if event.touch { :touch } else { :mouse }
  Pointer { id: event.id, device, is_alone: is_alone(event) }
}

fn report_of(event: PointerEvent) -> Report {
  Report { stamp: event.time_stamp, at: point_of(event), pressure: event.pressure }
}

// A browser sends one move for each frame, and a pen reports several times as often. The rest are
// tucked inside the event, unless the browser is too old for that. The event itself stands for the
// newest of them.
fn reports_of(event: PointerEvent) -> List<Report> {
  own = browser_event(event) else return [report_of(event)]
  merged = own.get_coalesced_events() catch _ { return [report_of(event)] }
  newest = merged.last() else return [report_of(event)]
  merged.map(move => {
    at = point_of(event, dx: move.client_x - event.client_x, dy: move.client_y - event.client_y)
    Report {
      stamp: event.time_stamp + move.time_stamp - newest.time_stamp,
      at,
      pressure: move.pressure,
    }
  })
}

// A pointer that hovers in the middle of its stroke has lifted, though that was never reported.
fn draw_to(event: PointerEvent) {
  if is_hovering(event) {
    recorder.cancel(event.id)
  } else {
    recorder.move(event.id, reports_of(event))
  }
}

fn start_stroke(event: PointerEvent) {
  // A palm on the timeline could otherwise choose an older take, and end the pen's stroke.
  if desk.takes.all.size > 1 { start_drag(event) }
  recorder.press(pointer_of(event), report_of(event))
}

pub view DrawingSurface(...div) {
  <div
    on.pointerdown={if event.button == 0 { start_stroke(event) }}
    on.pointermove={if recorder.wet is not none { draw_to(event) }}
    on.pointerup={recorder.lift(event.id, report_of(event))}
    on.pointercancel={recorder.cancel(event.id)}
    on.contextmenu={event.prevent_default()}
    ...
  ></div>
}

fn place_under(event: PointerEvent) -> Place? {
  reach = (pick_reach * F64(paper_width) / event.width).to_int_clamped(0, farthest)
  focus.place_at_point(point_of(event), reach)
}

pub view SelectingSurface(...div) {
  <SelectingArea
    locate={point_of(_)}
    on.hover={focus.hover(place_under(value))}
    on.tap={focus.pick(place_under(value))}
    on.sweep={focus.sweep_over(:area(Area.between(value.0, value.1)))}
    on.finish={focus.show_on_timeline()}
    ...
  />
}
