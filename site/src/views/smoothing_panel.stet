// How much smoothing the chosen take needs, and what each setting costs.
import ../rules/advice { Advice, advice_for }
import ../rules/outcomes { Outcome, device_outcomes }
import ../rules/recording { Device }
import ../rules/roughness { steady_wobble }
import ../rules/statistics { largest }
import ../rules/tally { Tally }
import ../state/desk
import ../state/preview
import ./words { amount, lead_in }

const ask_for_a_line = "Draw a long, slow line to see what smoothing it needs."

pub fn lag(outcome: Outcome) -> Text { "{outcome.lag_ms.to_fixed(0)} ms" }

pub view SmoothingPanel() {
  live previewed = desk.outcomes[preview.level]

  <div class="smoothing">
    <SmoothingAdvice/>
    <Chart/>
    <input
      type="range"
      aria-label="Smoothing"
      aria-valuetext="{preview.window_ms} ms"
      min="0"
      max={desk.outcomes.size - 1}
      value={preview.level}
      on.input={preview.set_level(value)}
    />
    <dl>
      <div>
        <dt>"Smoothing"</dt>
        <dd>
          if preview.is_on { "{preview.window_ms} ms" } else { "Off" }
        </dd>
      </div>
      <div>
        <dt>"Wobble left"</dt>
        <dd>
          {amount(
            :wobble,
            if @previewed.reading.is_measured() { @previewed.reading.wobble() } else { none },
          )}
        </dd>
      </div>
      <div><dt>"Lag added"</dt><dd>{lag(@previewed)}</dd></div>
      <div><dt>"Longest trail"</dt><dd>"{@previewed.trail.to_fixed(0)} px"</dd></div>
    </dl>
    <p class="note">
      "Draw with the preview on to feel the lag. Your recorded samples stay as they are."
    </p>
  </div>
}

// What one device's strokes need, and what that's based on.
data Need { key device: Device, advice: Advice, outcomes: List<Outcome> }

fn need_of(device: Device) -> Need? {
  outcomes = device_outcomes(desk.analysis, device)
  Need { device, advice: try advice_for(outcomes), outcomes }
}

// What's said in bold, and what follows it.
fn Need.in_words(self) -> (Text, Text) {
  // Strokes that are too short aren't spoken for.
  (subject, object) = if @outcomes[0].reading.is_of_longer_lines() {
    ("Your longer lines", "your longer lines")
  } else {
    ("These lines", "these lines")
  }

  match @advice {
    :too_short => ("Some strokes are too short to measure.", ask_for_a_line)
    :already_steady => ("No smoothing is needed.", "{subject} are already steady.")
    :steadied_by(level) => (
      "{@outcomes[level].window_ms} ms of smoothing",
      "steadies {object}, and adds {lag(@outcomes[level])} of lag.",
    )
    :at_least(level) => (
      "At least {@outcomes[level].window_ms} ms of smoothing",
      "is needed, and adds {lag(@outcomes[level])} of lag. Some strokes are too short to measure.",
    )
    :never_steady => ("No setting here steadies {object}.", "Even the best leaves some wobble.")
  }
}

// A sentence for each kind of device that has something to judge.
pub view SmoothingAdvice() {
  live needs = desk.devices.filter_map(need_of)

  if @needs.is_empty() { <div class="advice"><p>{ask_for_a_line}</p></div> }
  for need in @needs { <DeviceAdvice need={need}/> }
}

// If it names a setting, it has a button to try that.
view DeviceAdvice(need: Need) {
  <div class="advice">
    (headline, rest) = need.in_words()
    <p id="advice-{need.device.name}">
      {lead_in(need.device, desk.devices.size)}<strong>{headline}</strong>" {rest}"
    </p>
    if need.advice is :steadied_by(level) | :at_least(level) {
      <button
        aria-describedby="advice-{need.device.name}"
        aria-pressed={preview.level == level}
        on.click={preview.set_level(if preview.level == level { 0 } else { level })}
      >
        "Preview"
      </button>
    }
  </div>
}

// A bar for each setting, as high as the wobble that it leaves.
view Chart() {
  live top =
    max(largest(desk.outcomes.map(outcome => outcome.reading.wobble())), 1.5 * steady_wobble)

  live is_too_short =
    desk.devices.any(device => Tally.of(desk.analysis, device).reading().is_too_short())

  fn height(wobble: F64) -> F64 { (100.0 * wobble / @top).round() }

  <figure>
    <figcaption>"Wobble left by each setting, in ms"</figcaption>
    <div class="bars">
      <span class="steady" style.bottom="{height(steady_wobble)}%">"steady"</span>
      for level, outcome in desk.outcomes {
        <button
          class="plain"
          class.enough={outcome.reading.is_steady() and not @is_too_short}
          aria-label="Smooth over {outcome.window_ms} ms"
          aria-pressed={preview.level == level}
          tabindex="-1"
          on.click={preview.set_level(level)}
        >
          <span class="bar" style.height="{height(outcome.reading.wobble())}%"></span>
          <span class="setting">"{outcome.window_ms}"</span>
        </button>
      }
    </div>
  </figure>
}
