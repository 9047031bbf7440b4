// The session that's open, and all that follows from it.
import router
import ../rules/findings { Finding, findings_in }
import ../rules/period { Period }
import ../rules/ink { Ink, Place }
import ../rules/picture { recorded_layer }
import ../rules/pressure { devices_with_pressure }
import ../rules/recording { Device, Recording, Sample, Stroke }
import ../rules/session { Session }
import ../rules/traces { Lane }
import ../samples/examples { Example }
import ./focus
import ./keeper
import ./recorder
import ./zoom

pub type Source = sheet | example(Example) | file(name: Text)

// The person's own drawing, which waits while they look at a sample or a file.
pub var sheet = Session.of(keeper.restore())
var opened = Session.of(Example.mixed.recording())

pub var source: Source = if @sheet.recording.strokes.is_empty() { :example(:mixed) } else { :sheet }

// Only the person's own sheet can be drawn on.
pub var is_drawing = @source == :sheet

// How many of the sheet's strokes are known to be in a file. The rest would go with the tab.
var saved_count = 0

task ask_before_closing {
  run while @sheet.recording.strokes.size > @saved_count or recorder.wet is not none

  await router.ask_before_leaving("Leave without saving your sheet?")
}

pub live session = if @source == :sheet { @sheet } else { @opened }
pub live strokes = @session.recording.strokes

// The kinds of device that drew.
pub live devices = Device.all.filter(device => @strokes.any(stroke => stroke.device == device))
pub live sensing = devices_with_pressure(@session.recording)

pub live recorded_ink: Ink = recorded_layer(@session.recording)

pub live findings = findings_in(@session.recording)
pub live outcomes = @session.outcomes()

// For each lane, the values of each stroke.
pub live lanes = Lane.all.map(lane => lane_values(lane))

fn lane_values(lane: Lane) -> List<List<F64?>> {
  List.filled_by(@strokes.size, i => {
    stroke = @strokes[i]
    lane.values(stroke.samples, @session.studies[i].measures, @sensing.has(stroke.device))
  })
}

pub fn sample_in(place: Place) -> Sample { @strokes[place.stroke].samples[place.sample] }

pub fn period_of(finding: Finding) -> Period {
  Period { from: sample_in(finding.first).time, to: sample_in(finding.last).time }
}

pub fn value_at(lane: Lane, place: Place) -> F64? { @lanes[Int(lane)][place.stroke][place.sample] }

pub fn open_example(example: Example) { open(:example(example), example.recording()) }

pub fn open_file(name: Str, recording: Recording) { open(:file(name), recording) }

fn open(chosen: Source, recording: Recording) {
  start_selecting()
  @opened = Session.of(recording)
  turn_to(chosen)
}

fn turn_to(chosen: Source) {
  @source = chosen
  focus.clear()
  zoom.show_all()
}

pub fn start_drawing() {
  if @source != :sheet { turn_to(:sheet) }
  focus.cancel_sweep()
  @is_drawing = true
}

pub fn start_selecting() {
  recorder.finish()
  @is_drawing = false
}

pub fn add_to_sheet(stroke: Stroke) {
  if not @sheet.add(stroke) { panic("the recorder starts each stroke after the last") }
  keeper.keep(@sheet.recording.strokes.size - 1, stroke)
}

pub fn note_saved() {
  if @source == :sheet { @saved_count = @sheet.recording.strokes.size }
}

pub fn clear_sheet() {
  recorder.finish()
  @sheet = Session()
  @saved_count = 0
  keeper.forget()
  turn_to(:sheet)
  @is_drawing = true
}
