// The sheet of paper, and what the pointer does on it.
import extra/gestures
import ../rules/geometry { Point, paper_height, paper_width, to_pixels }
import ../rules/ink { Area, Place }
import ../state/desk
import ../state/focus
import ./ink_layers { Cursor, Highlight, StrokeInk }

// Ink can be picked from this many of the screen's pixels away.
const pick_reach = 12.0

const whole_paper = "0 0 {paper_width} {paper_height}"

fn point_of(event: PointerEvent) -> Point {
  scale = to_pixels(paper_width) / event.width
  Point.from_pixels(event.x * scale, event.y * scale)
}

fn place_under(event: PointerEvent) -> Place? {
  reach = (pick_reach * F64(paper_width) / event.width).to_int_clamped()
  focus.place_at_point(point_of(event), reach)
}

// Each layer is an <svg> of its own, so that moving the cursor doesn't repaint all of the ink.
pub view Paper() {
  <div class="easel">
    <div class="paper" role="img" aria-label="Paper">
      <svg viewBox={whole_paper}><Highlight/></svg>
      <svg viewBox={whole_paper} class="finished">
        <g id="ink" stroke="var(--ink)">
          for i, marks in desk.recorded_ink key i { <StrokeInk marks={marks}/> }
        </g>
      </svg>
      <svg viewBox={whole_paper}>
        if focus.sweep is some(:area(area)) {
          <rect
            class="sweep"
            x={area.left}
            y={area.top}
            width={area.right - area.left}
            height={area.bottom - area.top}
          />
        }
        <Cursor radius={paper_width / 160}/>
      </svg>
      <SelectingSurface/>
    </div>
  </div>
}

view SelectingSurface() {
  var pointers = gestures.Pointers.new()
  var corner: Point? = none

  fn press(event: PointerEvent) {
    if event.button != 0 { return }
    @pointers.press(event)
    @corner = if @pointers.count() == 1 { point_of(event) } else { none }
    focus.cancel_sweep()
  }

  fn move(event: PointerEvent) {
    if @pointers.count() == 0 { return focus.hover(place_under(event)) }
    if @pointers.move(event) is not none and @corner is some(corner) {
      focus.sweep_over(:area(Area.between(corner, point_of(event))))
    }
  }

  fn lift(event: PointerEvent) {
    if @pointers.count() == 0 { return }
    if @pointers.lift(event) { focus.pick(place_under(event)) } else { focus.finish_sweep() }
    focus.show_on_timeline()
  }

  <div
    class="surface"
    on.pointerdown={press(event)}
    on.pointermove={move(event)}
    on.pointerup={lift(event)}
    on.pointercancel={
      @pointers.cancel(event)
      focus.cancel_sweep()
    }
    on.pointerleave={focus.hover(none)}
  ></div>
}
