// Whose turn it is to work the page. While a pen drags, any finger is the palm of the hand that
// holds it, and it stays one until it lifts.
import ./capture { longest_pen_pause, microseconds }

// `last_heard` is in milliseconds on the browser's clock. `ids` are the fingers that are at work,
// so every other one is a palm.
pub type Turn = pen(last_heard: F64) | fingers(ids: List<Int>)

// `is_alone` means that no other finger was down.
pub type Touch = lands(is_alone: Bool) | moves | lifts

pub fn Turn.finger_count(self) -> Int {
  if self is :fingers(ids) { ids.size } else { 0 }
}

spec fn Turn.is_at_work(self, id: Int) -> Bool { self is :fingers(ids) and ids.has(id) }

// Returns false for a palm.
pub fn Turn.admit_finger(edit self, id: Int, touch: Touch, stamp: F64) -> Bool {
  // A finger that lands only has to wait for a pen that has been heard from in the last 5 s.
  claim if touch is :lands(_) {
    result == not (old self is :pen(heard) and microseconds(stamp - heard) < 5_000_000)
  }

  // Nothing else that a palm does counts, however long it stays and whatever the pen has done.
  claim if touch is not :lands(_) { result == (old self).is_at_work(id) }
  claim if not result { identical(self, old self) }

  // A finger is at work from landing to lifting, and never brings a palm in with it.
  claim @is_at_work(id) == (result and touch != :lifts)
  claim every other: Int {
    other == id
      or @is_at_work(other) == ((old self).is_at_work(other) and touch != :lands(is_alone: true))
  }

  if touch is :lands(is_alone) {
    if self is :pen(heard) and microseconds(stamp - heard) < longest_pen_pause { return false }
    if is_alone or self is :pen(_) { self = :fingers([]) }
  }

  if edit self is :fingers(ids) {
    was_at_work = ids.has(id)
    if touch is :lands(_) and not was_at_work { ids.push(id) }
    if touch == :lifts and was_at_work { ids.retain(other => other != id) }
    return was_at_work or touch is :lands(_)
  }

  false
}

// `goes_on` is false once the pen has lifted, hovered or landed afresh.
pub fn Turn.hear_pen(edit self, goes_on: Bool, stamp: F64) {
  claim if old self is :pen(_) {
    if goes_on {
      identical(self, Turn.pen(stamp))
    } else {
      self is :fingers(ids) and ids.is_empty()
    }
  } else {
    identical(self, old self)
  }

  if self is :pen(_) {
    self = if goes_on { :pen(stamp) } else { :fingers([]) }
  }
}
