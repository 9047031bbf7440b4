// The timeline: its buttons, its lanes, its scale of time, and the overview beneath it.
import icons { Icon }
import extra/gestures { Motion }
import ../rules/period { Period }
import ../rules/recording { millisecond, second }
import ../rules/traces { Lane }
import ../rules/viewport { ticks }
import ../state/desk
import ../state/zoom
import ./lanes { LaneTraces }
import ./words { seconds }

pub view Timeline() {
  <section class="timeline" aria-label="Timeline">
    <Toolbar/>
    <dl class="readings">
      for lane in Lane.all {
        <div class={lane.name}><dt>{lane.label}</dt></div>
      }
    </dl>
    <Plot/>
    <Scale/>
    <Overview/>
  </section>
}

view Toolbar() {
  <header>
    <h2>"Timeline"</h2>
    <button
      class="ghost icon small end"
      aria-label="Zoom out"
      data-tip="Zoom out"
      disabled={not zoom.can_zoom_out}
      on.click={zoom.zoom_by(0.5)}
    >
      <Icon name={icons.zoom_out}/>
    </button>
    <button
      class="ghost icon small"
      aria-label="Zoom in"
      data-tip="Zoom in"
      disabled={not zoom.can_zoom_in}
      on.click={zoom.zoom_by(2.0)}
    >
      <Icon name={icons.zoom_in}/>
    </button>
    <button class="ghost small" disabled={not zoom.can_zoom_out} on.click={zoom.show_all()}>
      "Show all"
    </button>
  </header>
}

// The wheel zooms, and a sideways swipe on a trackpad slides.
fn turn_wheel(event: PointerEvent) {
  event.prevent_default()
  is_sideways = event.dx.abs() > event.dy.abs()
  follow(gestures.wheel(event, always_zooms: not is_sideways), event.width)
}

fn follow(motion: Motion, width: F64) {
  zoom.slide_by(motion.dx / width)
  zoom.zoom_by(motion.scale, share: motion.x / width)
}

view Plot() {
  <div
    class="plot"
    role="img"
    aria-label="Traces of pressure, speed and wobble"
    on.wheel={turn_wheel(event)}
  >
    for lane in Lane.all { <LaneTraces lane={lane}/> }
  </div>
}

// A box that covers a period of a strip that shows `within`.
view Band(period: Period, within: Period, ...div) {
  live left = max(within.share_at(period.from), -0.01)
  live right = min(within.share_at(period.to), 1.01)

  if within.overlaps(period) {
    <div style.left="{100.0 * @left}%" style.width="{100.0 * (@right - @left)}%" ...></div>
  }
}

view Scale() {
  live times = ticks(zoom.shown)
  live decimals = [second, 100 * millisecond, 10 * millisecond].count(
    unit => @times.any(time => time % unit != 0)
  )

  <div class="scale" aria-hidden="true">
    for time in @times {
      <span style.left="{100.0 * zoom.shown.share_at(time)}%">
        {seconds(time, decimals: @decimals)}
      </span>
    }
  </div>
}

// All of the session in a strip. Pressing or dragging there moves the view.
view Overview() {
  var is_held = false

  fn move_to(event: PointerEvent) { zoom.center_on(zoom.whole.time_at(event.x / event.width)) }

  <div
    class="overview"
    on.pointerdown={
      @is_held = true
      move_to(event)
    }
    on.pointermove={if @is_held { move_to(event) }}
    on.pointerup={@is_held = false}
    on.pointercancel={@is_held = false}
  >
    for i, stroke in desk.strokes key i {
      <Band
        class="stroke"
        period={Period { from: stroke.start(), to: stroke.end() }}
        within={zoom.whole}
      />
    }
    <Band class="shown" period={zoom.shown} within={zoom.whole}/>
  </div>
}
