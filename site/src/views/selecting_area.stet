// An area in which one pointer selects, by a tap or a sweep. The paper and the traces are each one.
import extra/gestures { Motion }
import ../state/focus
import ./contact { is_hovering, land, lift_if_hovering }

// `locate` turns an event into a spot in the area, and a sweep is from one spot to another. A pinch
// comes with the area's width. `on.finish` follows a tap or a sweep, and `on.stray_lift` hears a
// pointer lift when none was down here.
pub view SelectingArea<Spot: Copy>(
  locate: fn(PointerEvent) -> Spot,
  on.hover: PointerEvent,
  on.tap: PointerEvent,
  on.sweep: (Spot, Spot),
  on.pinch: (Motion, F64),
  on.finish,
  on.stray_lift,
  children: view() = view() {},
  ...div,
) {
  var pointers = gestures.Pointers.new()
  var anchor: Spot? = none

  fn press(event: PointerEvent) {
    if event.button != 0 { return }
    @pointers = land(@pointers, event)
    @anchor = if @pointers.count() == 1 { locate(event) } else { none }
    focus.cancel_sweep()
  }

  fn move(event: PointerEvent) {
    if lift_if_hovering(edit @pointers, event) {
      focus.finish_sweep()
      on.finish()
    }

    // A palm's lift is never heard here, so it may still be counted.
    if @pointers.count() == 0 or is_hovering(event) { return on.hover(event) }
    motion = @pointers.move(event) else return
    start = @anchor else return on.pinch((motion, event.width))
    on.sweep((start, locate(event)))
  }

  fn lift(event: PointerEvent) {
    if @pointers.count() == 0 { return on.stray_lift() }
    if @pointers.lift(event) { on.tap(event) } else { focus.finish_sweep() }
    on.finish()
  }

  <div
    on.pointerdown={press(event)}
    on.pointermove={move(event)}
    on.pointerup={lift(event)}
    on.pointercancel={
      @pointers.cancel(event)
      focus.cancel_sweep()
    }
    on.pointerleave={focus.hover(none)}
    ...
  >
    children()
  </div>
}
