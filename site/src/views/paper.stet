// The sheet of paper and all that's drawn on it.
import ../rules/geometry { paper_height, paper_width }
import ../state/desk
import ../state/focus
import ../state/recorder
import ./finding_marks { FindingRings }
import ./ink_layers { Cursor, FinishedInk, Highlight, WetInk }
import ./surfaces { DrawingSurface, SelectingSurface }

const whole_paper = "0 0 {paper_width} {paper_height}"

// Each layer is an <svg> of its own, so that moving the cursor doesn't repaint all of the ink.
pub view Paper() {
  <div class="easel">
    <div class="paper" role="img" aria-label="Paper">
      <svg viewBox={whole_paper}><FindingRings/><Highlight/></svg>
      <svg viewBox={whole_paper} class="finished">
        <FinishedInk/>
      </svg>
      <svg viewBox={whole_paper}>
        <WetInk/>
        if focus.sweep is some(:area(area)) {
          <rect
            class="sweep"
            x={area.left}
            y={area.top}
            width={area.right - area.left}
            height={area.bottom - area.top}
          />
        }
        <Cursor radius={paper_width / 160}/>
      </svg>
      if desk.strokes.is_empty() and recorder.wet is none {
        <p class="invitation">
          <strong>"Draw the way you always do."</strong>
          "Try a few slow curves, some quick flicks, and a line that you lean on."
        </p>
      }
      if desk.is_drawing {
        <DrawingSurface class="surface nib"/>
      } else {
        <SelectingSurface class="surface"/>
      }
    </div>
  </div>
}
