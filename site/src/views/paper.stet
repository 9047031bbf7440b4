// The sheet of paper and the ink on it.
import ../rules/geometry { paper_height, paper_width }
import ../rules/ink { Mark }
import ../state/desk
import ./paths { ink_paths }

pub view Paper() {
  <div class="easel">
    <div class="paper" role="img" aria-label="Paper">
      <svg viewBox="0 0 {paper_width} {paper_height}">
        <g id="ink" class="ink">
          for i, marks in desk.recorded_ink key i { <StrokeInk marks={marks}/> }
        </g>
      </svg>
    </div>
  </div>
}

view StrokeInk(marks: List<Mark>) {
  <g>
    for path in ink_paths(marks) { <path d={path.steps} stroke-width={path.width}/> }
  </g>
}
