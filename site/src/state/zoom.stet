// Which part of the timeline is in view.
import ../rules/period { Period }
import ../rules/recording { Time, latest, longest_rest }
import ../rules/viewport { centered, closest_view, fitted, framing, timeline_length, zoomed }
import ./desk
import ./recorder

// It's none while all of the timeline shows, however long that grows.
var wanted: Period? = none

// An empty take needs some room for its name.
live drawn_end: Time = if desk.takes.all[desk.takes.newest()].is_empty() {
  min(desk.all_drawn.end() * 9 / 8 + longest_rest, latest)
} else {
  desk.all_drawn.end()
}

live end = recorder.wet?.end() else @drawn_end
pub live whole = Period { from: 0, to: timeline_length(@end) }
pub live shown = fitted(@wanted else @whole, @whole.to)
pub live can_zoom_in = @shown.size() > closest_view
pub live can_zoom_out = @shown != @whole

// A take's part of the timeline.
pub fn stretch_of(number: Int) -> Period {
  to = if number == desk.takes.newest() { @whole.to } else { desk.takes.border(number + 1) }
  Period.between(desk.takes.border(number), to)
}

pub fn bring_into_view(number: Int) {
  if not @shown.overlaps(stretch_of(number)) { frame(stretch_of(number)) }
}

pub fn show_all() { @wanted = none }

pub fn frame(target: Period) { @wanted = framing(target, @whole.to) }

pub fn center_on(time: Int) { @wanted = centered(@shown, time, @whole.to) }

pub fn keep_in_view(time: Int) {
  if not (@shown.from <= time <= @shown.to) { center_on(time) }
}

// `share` is how far across the view the time is that stays put.
pub fn zoom_by(scale: F64, share: F64 = 0.5) { @wanted = zoomed(@shown, share, scale, @whole.to) }

// Slides the traces to the right by a share of the view's width.
pub fn slide_by(share: F64) { center_on(@shown.time_at(0.5 - share)) }
