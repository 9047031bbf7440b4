// The parts of the picture that the paper and the close-up share.
import ../rules/ink { Mark }
import ../state/desk
import ../state/focus
import ./paths { ink_paths, selected_path }

pub view StrokeInk(marks: List<Mark>) {
  <g>
    for path in ink_paths(marks) { <path d={path.steps} stroke-width={path.width}/> }
  </g>
}

pub view Highlight() {
  <path class="highlight" d={selected_path(desk.recorded_ink, focus.selection)}/>
}

pub view Cursor(radius: Int) {
  if focus.cursor is some(place) {
    at = desk.sample_in(place).at
    <circle class="cursor" cx={at.x} cy={at.y} r={radius}/>
  }
}
