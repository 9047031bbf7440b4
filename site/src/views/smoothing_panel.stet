// How much smoothing the chosen take needs, and what each setting costs.
import ../rules/advice { advice_for }
import ../rules/outcomes { Outcome, device_outcomes }
import ../rules/recording { Device }
import ../rules/roughness { steady_wobble }
import ../rules/statistics { largest }
import ../rules/tally { Tally }
import ../state/desk
import ../state/preview
import ./words { amount }

pub fn lag(outcome: Outcome) -> Text { "{outcome.lag_ms.to_fixed(0)} ms" }

pub view SmoothingPanel() {
  live previewed = desk.outcomes[preview.level]

  <div class="smoothing">
    <SmoothingAdvice/>
    <Chart/>
    <input
      type="range"
      aria-label="Smoothing"
      aria-valuetext="{preview.window_ms} ms"
      min="0"
      max={desk.outcomes.size - 1}
      value={preview.level}
      on.input={preview.set_level(value)}
    />
    <dl>
      <div>
        <dt>"Smoothing"</dt>
        <dd>
          if preview.is_on { "{preview.window_ms} ms" } else { "Off" }
        </dd>
      </div>
      <div>
        <dt>"Wobble left"</dt>
        <dd>
          {amount(
            :wobble,
            if @previewed.reading.is_measured() { @previewed.reading.wobble() } else { none },
          )}
        </dd>
      </div>
      <div><dt>"Lag added"</dt><dd>{lag(@previewed)}</dd></div>
      <div><dt>"Longest trail"</dt><dd>"{@previewed.trail.to_fixed(0)} px"</dd></div>
    </dl>
    <p class="note">
      "Draw with the preview on to feel the lag. Your recorded samples stay as they are."
    </p>
  </div>
}

// A sentence for each kind of device that has something to judge.
pub view SmoothingAdvice() {
  live judged =
    desk.devices.filter(device => Tally.of(desk.analysis, device).reading().is_measured())

  if @judged.is_empty() {
    <div class="advice"><p>"Draw a long, slow line to see what smoothing it needs."</p></div>
  }
  for device in @judged { <DeviceAdvice device={device}/> }
}

// What one device's strokes need, and a button to try that.
view DeviceAdvice(device: Device) {
  live outcomes = device_outcomes(desk.analysis, device)
  live advice = advice_for(@outcomes)

  // Strokes that are too short aren't spoken for.
  live is_of_longer_lines = @outcomes[0].reading.is_of_longer_lines()
  live lines = if @is_of_longer_lines { "your longer lines" } else { "these lines" }

  <div class="advice">
    <p id="advice-{device.name}">
      if desk.devices.size > 1 { "With the {device.label}: " }
      match @advice {
        :nothing_to_measure | :too_short => {
          <strong>"Some strokes are too short to measure."</strong>
          " Draw a long, slow line to see what smoothing it needs."
        }
        :already_steady => {
          <strong>"No smoothing is needed."</strong>
          if @is_of_longer_lines { " Your longer lines" } else { " These lines" }
          " are already steady."
        }
        :steadied_by(level) => {
          <strong>"{@outcomes[level].window_ms} ms of smoothing"</strong>
          " steadies {@lines}, and adds {lag(@outcomes[level])} of lag."
        }
        :at_least(level) => {
          <strong>"At least {@outcomes[level].window_ms} ms of smoothing"</strong>
          " is needed, and adds {lag(@outcomes[level])} of lag. Some strokes are too short to measure."
        }
        :never_steady => {
          <strong>"No setting here steadies {@lines}."</strong>
          " Even the best leaves some wobble."
        }
      }
    </p>
    if @advice is :steadied_by(level) | :at_least(level) {
      <button
        aria-describedby="advice-{device.name}"
        aria-pressed={preview.level == level}
        on.click={preview.set_level(if preview.level == level { 0 } else { level })}
      >
        "Preview"
      </button>
    }
  </div>
}

// A bar for each setting, as high as the wobble that it leaves.
view Chart() {
  live top =
    max(largest(desk.outcomes.map(outcome => outcome.reading.wobble())), 1.5 * steady_wobble)

  live is_too_short =
    desk.devices.any(device => Tally.of(desk.analysis, device).reading().is_too_short())

  fn height(wobble: F64) -> F64 { (100.0 * wobble / @top).round() }

  <figure>
    <figcaption>"Wobble left by each setting, in ms"</figcaption>
    <div class="bars">
      <span class="steady" style.bottom="{height(steady_wobble)}%">"steady"</span>
      for level, outcome in desk.outcomes {
        <button
          class="plain"
          class.enough={outcome.reading.is_steady() and not @is_too_short}
          aria-label="Smooth over {outcome.window_ms} ms"
          aria-pressed={preview.level == level}
          tabindex="-1"
          on.click={preview.set_level(level)}
        >
          <span class="bar" style.height="{height(outcome.reading.wobble())}%"></span>
          <span class="setting">"{outcome.window_ms}"</span>
        </button>
      }
    </div>
  </figure>
}
