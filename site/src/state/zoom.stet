// Which part of the timeline is in view.
import ../rules/period { Period }
import ../rules/viewport { centered, closest_view, fitted, framing, timeline_length, zoomed }
import ./desk
import ./recorder

// It's none while all of the timeline shows, however long that grows.
var wanted: Period? = none

live end = recorder.wet?.end() else desk.all_drawn.end()
pub live whole = Period { from: 0, to: timeline_length(@end) }
pub live shown = fitted(@wanted else @whole, @whole.to)
pub live can_zoom_in = @shown.size() > closest_view
pub live can_zoom_out = @shown != @whole

pub fn show_all() { @wanted = none }

pub fn frame(target: Period) { @wanted = framing(target, @whole.to) }

pub fn center_on(time: Int) { @wanted = centered(@shown, time, @whole.to) }

pub fn keep_in_view(time: Int) {
  if not (@shown.from <= time <= @shown.to) { center_on(time) }
}

// `share` is how far across the view the time is that stays put.
pub fn zoom_by(scale: F64, share: F64 = 0.5) { @wanted = zoomed(@shown, share, scale, @whole.to) }

// Slides the traces to the right by a share of the view's width.
pub fn slide_by(share: F64) { center_on(@shown.time_at(0.5 - share)) }
