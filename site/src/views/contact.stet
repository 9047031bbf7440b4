// A lift isn't always reported, so these tell from later events that a pointer has gone.
import browser
import extra/gestures { Pointers }
import ../state/palms

pub fn browser_event(event: PointerEvent) -> browser.PointerEvent? {
  browser.event_of(event.handle)?.as<browser.PointerEvent>()
}

// No other pointer of its kind was down as it landed.
pub fn is_alone(event: PointerEvent) -> Bool { browser_event(event)?.is_primary else false }

pub fn is_hovering(event: PointerEvent) -> Bool {
  browser_event(event) is some(own) and palms.has_lifted(own)
}

// Call this as any drag starts, before reading where it is.
pub fn start_drag(event: PointerEvent) {
  if event.pen { palms.give_pen_the_turn(event.time_stamp) }
}

// A pointer that lands alone, or beside nothing but a palm, starts a new gesture, and isn't half of
// a pinch.
pub fn land(before: Pointers, event: PointerEvent) -> Pointers {
  start_drag(event)
  var down = if is_alone(event) or palms.finger_count <= 1 { Pointers.new() } else { before }
  down.press(event)
  down
}

// Forgets a pointer that hovers, and returns whether it was thought to be down.
pub fn lift_if_hovering(edit down: Pointers, event: PointerEvent) -> Bool {
  count = down.count()
  if count > 0 and is_hovering(event) { down.cancel(event) }
  down.count() < count
}
