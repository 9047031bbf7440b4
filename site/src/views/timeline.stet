// The timeline: its buttons, its lanes, its scale of time, and the overview beneath it.
import icons { Icon }
import ../rules/period { Period }
import ../rules/recording { millisecond, second }
import ../rules/traces { Lane }
import ../rules/viewport { ticks }
import ../state/desk
import ../state/focus
import ../state/replay
import ../state/zoom
import ./contact { is_hovering, start_drag }
import ./finding_marks { FindingFlags }
import ./plot { Band, Plot }
import ./words { amount, seconds }

pub view Timeline() {
  <section class="timeline" aria-label="Timeline">
    <TimelineHeader/>
    <TakeNames/>
    <FindingFlags class="flags"/>
    <LaneValues/>
    <Plot class="plot"/>
    <Scale/>
    <Overview/>
  </section>
}

view TimelineHeader() {
  <header>
    <h2>"Timeline"</h2>
    <p class="position">
      if focus.cursor is some(place) {
        time = seconds(desk.sample_in(place).time, decimals: 3)
        "Stroke {place.stroke + 1}, sample {place.sample + 1}, at {time}"
      } else {
        "Drag along a trace to light up its ink. Scroll to zoom."
      }
    </p>
    <button class="ghost small end" disabled={desk.strokes.is_empty()} on.click={replay.toggle()}>
      if replay.is_playing {
        <Icon name={icons.square}/> "Stop"
      } else {
        <Icon name={icons.play}/> "Replay"
      }
    </button>
    <button
      class="ghost icon small"
      aria-label="Zoom out"
      data-tip="Zoom out"
      disabled={not zoom.can_zoom_out}
      on.click={zoom.zoom_by(0.5)}
    >
      <Icon name={icons.zoom_out}/>
    </button>
    <button
      class="ghost icon small"
      aria-label="Zoom in"
      data-tip="Zoom in"
      disabled={not zoom.can_zoom_in}
      on.click={zoom.zoom_by(2.0)}
    >
      <Icon name={icons.zoom_in}/>
    </button>
    <button class="ghost small" disabled={not zoom.can_zoom_out} on.click={zoom.show_all()}>
      "Show all"
    </button>
  </header>
}

// The keys reach these through the menu above the paper.
view TakeNames() {
  <div class="names">
    for number in 0..desk.takes.all.size {
      <Band period={zoom.stretch_of(number)} within={zoom.shown}>
        <button
          class="plain"
          aria-pressed={number == desk.chosen}
          data-tip={desk.takes.title(number)}
          tabindex="-1"
          on.click={desk.choose_take(number)}
        >
          {desk.takes.title(number)}
        </button>
      </Band>
    }
  </div>
}

// Each lane's name, and its value at the cursor.
view LaneValues() {
  <dl class="readings">
    for lane in Lane.all {
      <div class={lane.name}>
        <dt>{lane.label}</dt>
        <dd>
          if focus.cursor is some(place) { {amount(lane, desk.value_at(lane, place))} }
        </dd>
      </div>
    }
  </dl>
}

view Scale() {
  live times = ticks(zoom.shown)
  live decimals = [second, 100 * millisecond, 10 * millisecond].count(
    unit => @times.any(time => time % unit != 0)
  )

  <div class="scale" aria-hidden="true">
    for time in @times {
      <span style.left="{100.0 * zoom.shown.share_at(time)}%">
        {seconds(time, decimals: @decimals)}
      </span>
    }
  </div>
}

// All of the session in a strip. Pressing or dragging there moves the view.
view Overview() {
  var is_held = false

  fn press(event: PointerEvent) {
    @is_held = event.button == 0
    if not @is_held { return }
    start_drag(event)
    move_to(event)
  }

  fn move_to(event: PointerEvent) { zoom.center_on(zoom.whole.time_at(event.x / event.width)) }

  <div
    class="overview"
    on.pointerdown={press(event)}
    on.pointermove={
      if is_hovering(event) { @is_held = false }
      if @is_held { move_to(event) }
    }
    on.pointerup={@is_held = false}
    on.pointercancel={@is_held = false}
  >
    for i, stroke in desk.all_drawn.strokes key i {
      <Band
        class="stroke"
        period={Period { from: stroke.start(), to: stroke.end() }}
        within={zoom.whole}
      />
    }
    for i, period in focus.selection.periods(desk.analysis.recording) key i {
      <Band class="stroke chosen" period={period} within={zoom.whole}/>
    }
    <Band class="shown" period={zoom.shown} within={zoom.whole}/>
  </div>
}
