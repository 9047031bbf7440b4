// Keeps a palm from all of the page while a pen drags. Its events are stopped on their way in, so
// no surface or control has to know about it.
import browser
import ../rules/turn { Touch, Turn }
import ./focus
import ./recorder

var turn = Turn.fingers([])

// A finger's pointer event is followed at once by those that would scroll, click or end a hover.
var was_palm = false

pub live finger_count = @turn.finger_count()

// Call this as a pen starts a drag. Any finger that's already down was a palm.
pub fn give_pen_the_turn(stamp: F64) {
  if @finger_count > 0 { focus.cancel_sweep() }
  recorder.drop_palm()
  @turn = :pen(stamp)
}

// A pen's pressure can fail while its tip is down, and its barrel button can stand in for its tip.
// So a pointer has only lifted if it has neither.
pub fn has_lifted(event: browser.PointerEvent) -> Bool {
  event.pressure == 0.0 and event.buttons == 0
}

pub fn watch() {
  window.on_pointerdown(event => screen(event, :lands(event.is_primary)), capture: true)
  window.on_pointermove(event => screen(event, :moves), capture: true)
  window.on_pointerup(event => screen(event, :lifts), capture: true)
  window.on_pointercancel(event => screen(event, :lifts), capture: true)
  window.on_pointerleave(event => screen_leaving(event), capture: true)
  window.on_touchstart(event => disarm(event), capture: true, passive: false)
  window.on_touchmove(event => disarm(event), capture: true, passive: false)
  window.on_touchend(event => disarm(event), capture: true, passive: false)
}

fn screen(event: browser.PointerEvent, touch: Touch) {
  if event.pointer_type == "pen" {
    @turn.hear_pen(touch == :moves and not has_lifted(event), event.time_stamp)
  }

  @was_palm = event.pointer_type == "touch"
    and not @turn.admit_finger(event.pointer_id, touch, event.time_stamp)
  if @was_palm { event.stop_propagation() }
}

fn screen_leaving(event: browser.PointerEvent) {
  if @was_palm and event.pointer_type == "touch" { event.stop_propagation() }
}

fn disarm(event: TouchEvent) {
  if @was_palm and event.cancelable { event.prevent_default() }
}
