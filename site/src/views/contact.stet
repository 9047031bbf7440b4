// A lift isn't always reported, so these tell from later events that a pointer has gone.
import browser
import extra/gestures { Pointers }

pub fn browser_event(event: PointerEvent) -> browser.PointerEvent? {
  browser.event_of(event.handle)?.as<browser.PointerEvent>()
}

// No other pointer of its kind was down as it landed.
pub fn is_alone(event: PointerEvent) -> Bool { browser_event(event)?.is_primary else false }

// A pen's pressure can fail while its tip is down, and its barrel button can stand in for its tip.
// So a pointer has only lifted if it has neither.
pub fn is_hovering(event: PointerEvent) -> Bool {
  event.pressure == 0.0 and browser_event(event)?.buttons == 0
}

// A pointer that lands alone starts a new gesture, and isn't half of a pinch.
pub fn land(edit down: Pointers, event: PointerEvent) {
  if is_alone(event) { down = Pointers.new() }
  down.press(event)
}

// Forgets a pointer that hovers, and returns whether it was thought to be down.
pub fn lift_if_hovering(edit down: Pointers, event: PointerEvent) -> Bool {
  count = down.count()
  if count > 0 and is_hovering(event) { down.cancel(event) }
  down.count() < count
}
