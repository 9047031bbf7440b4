// The timeline's three lanes, each with its traces.
import ../rules/period { Period }
import ../rules/pressure { devices_with_pressure }
import ../rules/recording { Sample }
import ../rules/smoothing
import ../rules/study { measure }
import ../rules/traces { Lane, Vertex, columns, sideways, trace_lines }
import ../rules/wobble { wobbles }
import ../state/desk
import ../state/preview
import ../state/recorder
import ../state/zoom
import ./plot { Band }

const lane_height = 100.0

// Samples show as dots once they're about this many columns apart.
const columns_for_a_dot = 5

// The stroke that's being drawn is measured again at every frame, so only its latest part is.
const most_wet_samples = 1500

live wet_samples: List<Sample> =
  recorder.wet.map(stroke => stroke.samples.last_items(most_wet_samples).list()) else []

live wet_measures = measure(@wet_samples)

// For each take, whether it has ink but no device with pressure.
live without_pressure = desk.takes.all.map(one => {
  not one.is_empty() and devices_with_pressure(one.analysis.recording).is_empty()
})

// All of the takes share one scale, so that they can be compared by eye.
pub view LaneTraces(lane: Lane) {
  live values = desk.lanes[Int(lane)]
  live wet_values = lane.values(@wet_samples, @wet_measures, recorder.has_pressure)
  live finished_top = lane.top(@values.flatten())
  live top = max(@finished_top, lane.top([@wet_values]))

  <div class="lane {lane.name}">
    <svg viewBox="0 0 {columns} {lane_height}" preserveAspectRatio="none" aria-hidden="true">
      <path class="zero" d="M0 {y_of(lane, 0.0, @top)}H{columns}"/>
      for number, one in desk.takes.all key number {
        <g class="take" class.aside={number != desk.chosen}>
          for i, stroke in one.analysis.recording.strokes key i {
            if zoom.shown.overlaps(Period { from: stroke.start(), to: stroke.end() }) {
              <Trace lane={lane} samples={stroke.samples} values={@values[number][i]} top={@top}/>
              if lane == :wobble and preview.is_on and number == desk.chosen {
                <SmoothedWobble samples={stroke.samples} top={@top}/>
              }
            }
          }
          if number == desk.takes.newest() and not @wet_samples.is_empty() {
            <Trace lane={lane} samples={@wet_samples} values={@wet_values} top={@top}/>
          }
        </g>
      }
    </svg>
    for number, is_absent in @without_pressure key number {
      if lane == :pressure and is_absent {
        <Band class="absent" period={zoom.stretch_of(number)} within={zoom.shown}>
          <p>"This device doesn't report pressure."</p>
        </Band>
      }
    }
    if lane != :pressure or @without_pressure.has(false) {
      <span class="top">
        if lane == :wobble { "±" } "{@top}{lane.unit}"
      </span>
    }
  </div>
}

view SmoothedWobble(samples: List<Sample>, top: Int) {
  live values = sideways(wobbles(smoothing.preview(samples, preview.window_ms)))

  <g class="smoothed"><Trace lane={:wobble} samples={samples} values={@values} top={top}/></g>
}

view Trace(lane: Lane, samples: List<Sample>, values: List<F64?>, top: Int) {
  live lines = trace_lines(samples, values, zoom.shown)
  live step = (samples[samples.size - 1].time - samples[0].time) / samples.size
  live has_dots = @step * columns >= columns_for_a_dot * zoom.shown.size()

  <g class="trace">
    <path class="area" d={@lines.map(line => area_under(line, lane, top)).join("")}/>
    <path
      class="line"
      d={@lines.map(line => "M" + points(line, lane, top).join("L") + "h0").join("")}
    />
    if @has_dots {
      <path
        class="dots"
        d={points(@lines.flatten(), lane, top).map(point => "M{point}h0").join("")}
      />
    }
  </g>
}

fn y_of(lane: Lane, value: F64, top: Int) -> F64 {
  (lane_height * (1.0 - lane.height_of(value, top))).round_to(1)
}

fn points(line: [Vertex], lane: Lane, top: Int) -> List<Text> {
  line.map(vertex => "{vertex.column.round_to(1)} {y_of(lane, vertex.value, top)}")
}

fn area_under(line: [Vertex], lane: Lane, top: Int) -> Text {
  zero = y_of(lane, 0.0, top)
  "M{line[0].column.round_to(1)} {zero}L" + points(line, lane, top).join("L") + "V{zero}Z"
}
