// The samples that are selected, and the one that's pointed at. The paper and the timeline share
// these, which is what links them.
import ../rules/geometry { Point }
import ../rules/ink { Area, Place }
import ../rules/period { Period }
import ../rules/picture { caught_by, place_at }
import ../rules/selection { Selection, during, from_to, neighbor, sample_at, whole_stroke }
import ./desk
import ./preview
import ./replay
import ./zoom

// A drag that's still going on. It replaces the selection, and chooses the take that it started in,
// only if it's finished.
pub type Sweep = area(Area) | period(take_number: Int, period: Period)

pub var sweep: Sweep? = none

// What's selected, except while a drag is going on.
var settled_selection = Selection {}
var pinned: Place? = none
var hovered: Place? = none

var visited: Int? = none

// What was selected before a drag in another take isn't in the one that shows.
live is_in_another_take = desk.chosen != desk.settled

// The position in `desk.findings` of the one that's selected.
pub live finding: Int? = if @is_in_another_take { none } else { @visited }

pub live selection = match @sweep {
  some(:area(area)) => caught_by(preview.ink, desk.recorded_ink, area)
  some(:period(_, period)) => during(desk.analysis.recording, period)
  none => @settled_selection
}

pub live cursor = if replay.is_playing {
  replay.place
} else if @hovered is none and not @is_in_another_take {
  @pinned
} else {
  @hovered
}

pub fn clear() {
  cancel_sweep()
  choose(Selection {}, none)
}

fn choose(selected: Selection, place: Place?) {
  desk.settle_on(desk.chosen)
  @settled_selection = selected
  @pinned = place
  @hovered = none
  @sweep = none
  @visited = none
  replay.stop()
}

pub fn hover(place: Place?) { @hovered = place }

pub fn place_at_point(point: Point, reach: Size) -> Place? {
  place_at(preview.ink, desk.recorded_ink, point, reach)
}

// A time in the middle of a rest has no sample, and nor has one in a take that isn't chosen.
pub fn place_at_time(time: Int) -> Place? {
  if desk.takes.at_time(time) != desk.chosen { return none }
  place = try sample_at(desk.analysis.recording, time)
  stroke = desk.strokes[place.stroke]
  slack = zoom.shown.size() / 100
  if stroke.start() - slack <= time <= stroke.end() + slack { place } else { none }
}

// Selects the stroke that a sample is in, with the cursor on that sample.
pub fn pick(found: Place?) {
  place = found else return clear()
  choose(whole_stroke(desk.analysis.recording, place.stroke), place)
}

pub fn pick_at_time(time: Int) {
  desk.choose_take(desk.takes.at_time(time))
  pick(place_at_time(time))
}

pub fn visit_finding(number: Int) {
  found = desk.findings.get(number) else return
  choose(from_to(desk.analysis.recording, found.first, found.last), found.first)
  @visited = number
  show_on_timeline()
}

// Each of these three takes a step of 1 or -1, and starts from an end if nothing is selected.
pub fn step_finding(step: Int) {
  if desk.findings.is_empty() { return }
  next = @finding.map(number => number + step) else min(step, 0)
  visit_finding(next.floor_mod(desk.findings.size))
}

pub fn step_stroke(step: Int) {
  if desk.strokes.is_empty() { return }
  last = desk.strokes.size - 1
  next = @pinned.map(place => place.stroke + step) else (if step > 0 { 0 } else { last })
  pick(Place { stroke: next.clamp(0, last), sample: 0 })
  show_on_timeline()
}

pub fn step_sample(step: Int) {
  from = @cursor else return step_stroke(step)
  place = neighbor(desk.analysis.recording, from, step) else return
  (@pinned, @hovered) = (place, none)
  zoom.keep_in_view(desk.sample_in(place).time)
}

// Each of these two moves one end of the selection, and takes the other along if it passes it.
pub fn start_at_cursor() {
  place = @cursor else return
  last = @selection.places().last_where(other => place.is_before(other)) else place
  choose(from_to(desk.analysis.recording, place, last), place)
}

pub fn end_at_cursor() {
  place = @cursor else return
  first = @selection.places().first_where(other => other.is_before(place)) else place
  choose(from_to(desk.analysis.recording, first, place), place)
}

pub fn sweep_over(swept: Sweep) {
  set_sweep(swept)
  @hovered = none
}

// A drag along the traces stops at the ends of the take that it started in.
pub fn sweep_along(start: Int, time: Int) {
  number = desk.takes.at_time(start)
  stretch = zoom.stretch_of(number)
  sweep_over(:period(number, Period.between(start, time.clamp(stretch.from, stretch.to))))
}

fn set_sweep(swept: Sweep?) {
  shown_before = desk.chosen
  @sweep = swept
  if desk.chosen != shown_before {
    @hovered = none
    replay.stop()
  }
}

pub fn finish_sweep() {
  if @sweep is not none { choose(@selection, none) }
}

pub fn cancel_sweep() { set_sweep(none) }

pub fn show_on_timeline() {
  if @selection.extent(desk.analysis.recording) is some(extent) { zoom.frame(extent) }
}
