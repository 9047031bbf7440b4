// Runs the cursor through the recording at the pace that it was drawn.
import ../rules/ink { Place }
import ../rules/period { Period }
import ../rules/recording { millisecond, second }
import ../rules/selection { sample_at }
import ./desk
import ./focus
import ./zoom

// Anything shorter than a second would be over too soon to follow.
const slow_motion = 0.25

pub var place: Place? = none
pub live is_playing = @place is not none

// It plays the selection, or else what's in view of the chosen take, or else all of that take.
pub fn toggle() {
  if @is_playing { return stop() }
  recording = desk.analysis.recording
  drawn = Period { from: recording.start(), to: recording.end() }
  in_view = if zoom.shown.overlaps(drawn) {
    Period { from: max(zoom.shown.from, drawn.from), to: min(zoom.shown.to, drawn.to) }
  } else {
    drawn
  }

  if recording.strokes.size > 0 { play(focus.selection.extent(recording) else in_view) }
}

pub fn stop() {
  play.stop()
  @place = none
}

action play(period: Period) {
  restart if running

  pace = if period.size() < second { slow_motion } else { 1.0 }
  var time = period.from
  @place = sample_at(desk.analysis.recording, time)
  var last_frame = await Window.next_frame()
  while time <= period.to {
    @place = sample_at(desk.analysis.recording, time)
    zoom.keep_in_view(time)
    now = await Window.next_frame()

    // A hidden tab gets no frames, so limit the gap.
    time += (min(now - last_frame, 100.0) * pace * F64(millisecond)).to_int_clamped()
    last_frame = now
  }

  @place = none
}
