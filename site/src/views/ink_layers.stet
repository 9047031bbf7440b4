// The parts of the picture that the paper and the close-up share.
import ../rules/ink { Mark, marks }
import ../rules/smoothing
import ../state/desk
import ../state/focus
import ../state/preview
import ../state/recorder
import ./paths { ink_paths, selected_path }

// While a preview is on, the recorded ink fades behind it.
fn recorded_color() -> Literal {
  if preview.is_on { "var(--ghost)" } else { "var(--ink)" }
}

pub view FinishedInk() {
  <g id="drawing">
    <g id="ink" stroke={recorded_color()}>
      for i, drawn in desk.recorded_ink key i { <StrokeInk marks={drawn}/> }
    </g>
    <g id="previewed" stroke="var(--preview)">
      for i, drawn in preview.ink key i { <StrokeInk marks={drawn}/> }
    </g>
  </g>
}

pub view WetInk() {
  if recorder.wet is some(stroke) {
    <g class="wet" stroke={recorded_color()}>
      <StrokeInk marks={marks(stroke.samples, recorder.has_pressure)}/>
    </g>
    if preview.is_on {
      smoothed = smoothing.preview(stroke.samples, preview.window_ms)
      <g class="wet" stroke="var(--preview)">
        <StrokeInk marks={marks(smoothed, recorder.has_pressure)}/>
      </g>
    }
  }
}

view StrokeInk(marks: List<Mark>) {
  <g>
    for path in ink_paths(marks) { <path d={path.steps} stroke-width={path.width}/> }
  </g>
}

pub view Highlight() {
  live recorded = selected_path(desk.recorded_ink, focus.selection)
  live previewed = if preview.is_on { selected_path(preview.ink, focus.selection) } else { "" }

  <path class="highlight" d={@recorded + @previewed}/>
}

// With a preview on, a tether joins the pen to where the ink has got to, which shows the lag.
pub view Cursor(radius: Int) {
  if focus.cursor is some(place) {
    at = desk.sample_in(place).at
    if preview.is_on {
      behind = preview.ink[place.stroke][place.sample].to
      <path class="tether" d="M{at.x} {at.y}L{behind.x} {behind.y}"/>
      <circle class="behind" cx={behind.x} cy={behind.y} r={radius * 2 / 3}/>
    }
    <circle class="cursor" cx={at.x} cy={at.y} r={radius}/>
  }
}
