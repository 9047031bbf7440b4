// A magnifier on the selection, or on the cursor if nothing is selected, with a dot for each
// sample.
import ../rules/geometry { pixel }
import ../rules/ink { Area, Place }
import ../rules/summary { bounds, summarize }
import ../rules/traces { percent }
import ../state/desk
import ../state/focus
import ./ink_layers { Cursor, Highlight }
import ./words { amount, duration }

// Any more dots than this would run together.
const most_dots = 120
const margin = 16 * pixel

// How many samples on each side of the cursor get a dot, when nothing is selected.
const neighbors = 40

fn near(place: Place) -> List<Place> {
  from = max(place.sample - neighbors, 0)
  to = min(place.sample + neighbors + 1, desk.strokes[place.stroke].samples.size)
  List.filled_by(to - from, i => Place { ..place, sample: from + i })
}

pub view Closeup() {
  live selected = focus.selection.places()
  live at_cursor: List<Place> = focus.cursor.map(place => List.filled(1, place)) else []

  <section class="closeup" aria-label="Close-up">
    <div class="glass">
      if bounds(desk.analysis.recording, @selected) is some(area) {
        <Magnified area={area} dotted={@selected}/>
      } else if focus.cursor is some(place)
          and bounds(desk.analysis.recording, @at_cursor) is some(area) {
        <Magnified area={area} dotted={near(place)}/>
      } else {
        <p>"Select some ink, a trace or a finding to see its samples up close."</p>
      }
    </div>
    if not @selected.is_empty() { <Figures/> }
  </section>
}

view Magnified(area: Area, dotted: List<Place>) {
  live width = area.right - area.left + 2 * margin
  live height = area.bottom - area.top + 2 * margin
  live has_dots = dotted.size <= most_dots

  <svg
    viewBox="{area.left - margin} {area.top - margin} {@width} {@height}"
    role="img"
    aria-label="Magnified ink"
  >
    if not @has_dots { <Highlight/> }
    <use href="#drawing"/>
    if @has_dots {
      steps = dotted.map(place => desk.sample_in(place).at).map(at => "M{at.x} {at.y}h0").join("")
      <path class="rims" d={steps}/>
      <path class="samples" d={steps}/>
    }
    <Cursor radius={max(@width / 50, @height / 28)}/>
  </svg>
}

view Figures() {
  live summary = summarize(desk.analysis, focus.selection)

  <dl>
    <div><dt>"Samples"</dt><dd>{@summary.sample_count.with_commas()}</dd></div>
    <div><dt>"Pen down"</dt><dd>{duration(@summary.time_down)}</dd></div>
    <div>
      <dt>"Top pressure"</dt>
      <dd>{amount(:pressure, @summary.peak_pressure.map(it => percent(it)))}</dd>
    </div>
    <div><dt>"Top speed"</dt><dd>{amount(:speed, @summary.top_speed)}</dd></div>
    <div><dt>"Wobble"</dt><dd>{amount(:wobble, @summary.wobble)}</dd></div>
  </dl>
}
