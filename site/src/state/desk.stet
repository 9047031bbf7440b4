// The session that's open, and all that follows from it.
import router
import ../rules/analysis { Analysis }
import ../rules/findings { findings_in }
import ../rules/ink { Ink, Place }
import ../rules/outcomes { take_outcomes }
import ../rules/picture { recorded_layer }
import ../rules/pressure { devices_with_pressure }
import ../rules/recording { Device, Recording, Sample, Stroke }
import ../rules/takes { Name, Takes, most_takes }
import ../rules/traces { Lane }
import ../samples/examples { Example }
import ./compared
import ./focus
import ./keeper
import ./recorder
import ./zoom

pub type Source = sheet | example(Example) | file(name: Text)

// The person's own drawing, which waits while they look at a sample or a file.
pub var sheet = keeper.restore()
var opened = Example.mixed.takes()

pub live all_on_sheet: Recording = @sheet.joined()

pub var source: Source = if @all_on_sheet.strokes.is_empty() { :example(:mixed) } else { :sheet }

// Only the newest take on the person's own sheet can be drawn on.
pub var is_drawing = @source == :sheet

// How many of the sheet's strokes are known to be in a file. The rest would go with the tab.
var saved_count = 0

task ask_before_closing {
  run while @all_on_sheet.strokes.size > @saved_count or recorder.wet is not none

  await router.ask_before_leaving("Leave without saving your sheet?")
}

pub live takes = if @source == :sheet { @sheet } else { @opened }
pub live all_drawn: Recording = @takes.joined()

// The take that's chosen, except during a drag along another's traces.
pub var settled = @takes.newest()

// The take that the paper and the report show. Every `Place` is in its recording.
pub live chosen = if focus.sweep is some(:period(number, _)) { number } else { @settled }

pub live analysis = @takes.all[@chosen].analysis
pub live strokes = @analysis.recording.strokes

// The kinds of device that drew.
pub live devices = Device.all.filter(device => @strokes.any(stroke => stroke.device == device))
pub live sensing = devices_with_pressure(@analysis.recording)

pub live recorded_ink: Ink = recorded_layer(@analysis.recording)

pub live findings_by_take = @takes.all.map(one => findings_in(one.analysis.recording))
pub live findings = @findings_by_take[@chosen]
pub live outcomes = take_outcomes(@analysis)

// For each lane and each take, the values of each stroke.
pub live lanes = Lane.all.map(lane => @takes.all.map(one => lane_values(lane, one.analysis)))

fn lane_values(lane: Lane, measured: Analysis) -> List<List<F64?>> {
  with_pressure = devices_with_pressure(measured.recording)
  List.filled_by(measured.studies.size, i => {
    stroke = measured.recording.strokes[i]
    lane.values(stroke.samples, measured.studies[i].measures, with_pressure.has(stroke.device))
  })
}

pub fn sample_in(place: Place) -> Sample { @strokes[place.stroke].samples[place.sample] }

pub fn value_at(lane: Lane, place: Place) -> F64? {
  @lanes[Int(lane)][@chosen][place.stroke][place.sample]
}

pub fn open_example(example: Example) { open(:example(example), example.takes()) }

pub fn open_file(name: Str, takes: Takes) { open(:file(name), takes) }

fn open(source: Source, takes: Takes) {
  start_selecting()
  @opened = takes
  turn_to(source)
}

fn turn_to(source: Source) {
  @source = source
  @settled = @takes.newest()
  compared.forget()
  focus.clear()
  zoom.show_all()
}

pub fn choose_take(number: Int) {
  focus.cancel_sweep()
  if number == @settled { return }
  settle_on(number)
  focus.clear()
  zoom.bring_into_view(number)
}

// The caller has to replace the selection, which is of the take that was chosen before.
pub fn settle_on(number: Int) {
  if number != @takes.newest() { start_selecting() }
  @settled = number
}

pub fn start_drawing() {
  if @source != :sheet { turn_to(:sheet) }
  choose_take(@sheet.newest())
  @is_drawing = true
}

pub fn start_selecting() {
  recorder.finish()
  @is_drawing = false
}

pub fn add_to_sheet(stroke: Stroke) {
  if not @sheet.add(stroke) { panic("the recorder starts each stroke after the last") }
  keeper.keep(@all_on_sheet.strokes.size - 1, stroke)
}

// A stroke that's still wet will be the newest take's.
pub live can_start_take = @source == :sheet
  and (@sheet.can_start_new() or (recorder.wet is not none and @sheet.all.size < most_takes))

pub fn start_take() {
  if not @can_start_take { return }
  recorder.finish()
  if not @sheet.start_new() {
    panic("the newest take has ink, and there's room for another")
  }

  keeper.keep_take(@sheet, @sheet.newest())
  start_drawing()
  zoom.show_all()
}

pub fn rename_chosen(name: Name) {
  number = @chosen
  if name == @takes.all[number].name { return }
  if @source != :sheet { return @opened.rename(number, name) }
  @sheet.rename(number, name)
  keeper.keep_take(@sheet, number)

  // No file has this take's strokes under their new name.
  if not @sheet.all[number].is_empty() { @saved_count = 0 }
}

pub fn remove_selected() {
  (number, selection) = (@chosen, focus.selection)
  first = selection.touched().first() else return
  focus.clear()

  // A stroke that's still wet is timed by the clock as it is now.
  recorder.finish()
  took_the_take = @sheet.remove(number, selection)
  if took_the_take { @settled = @sheet.newest() }
  compared.follow_removal(if took_the_take { number } else { none })
  keeper.keep_after_removal(@sheet, @sheet.strokes_before(number) + first)
  @saved_count = 0
  zoom.bring_into_view(@settled)
  if @strokes.is_empty() { start_drawing() }
}

pub fn note_saved() {
  if @source == :sheet { @saved_count = @all_on_sheet.strokes.size }
}

pub fn clear_sheet() {
  recorder.finish()
  @sheet = Takes()
  @saved_count = 0
  keeper.forget()
  turn_to(:sheet)
  @is_drawing = true
}
