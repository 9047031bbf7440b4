// How much smoothing the session needs, and what each setting costs.
import ../rules/session { Outcome, largest, needed_level, steady_wobble }
import ../state/desk
import ../state/preview
import ./words { amount }

fn lag(outcome: Outcome) -> Text { "{outcome.lag_ms.to_fixed(0)} ms" }

pub view SmoothingPanel() {
  live chosen = desk.outcomes[preview.level]

  <div class="smoothing">
    <Advice/>
    <Chart/>
    <input
      type="range"
      aria-label="Smoothing"
      aria-valuetext="{preview.window_ms} ms"
      min="0"
      max={desk.outcomes.size - 1}
      value={preview.level}
      on.input={preview.set_level(value)}
    />
    <dl>
      <div>
        <dt>"Smoothing"</dt>
        <dd>
          if preview.is_on { "{preview.window_ms} ms" } else { "Off" }
        </dd>
      </div>
      <div>
        <dt>"Wobble left"</dt>
        <dd>
          {amount(
            :wobble,
            if @chosen.roughness.count > 0 { @chosen.roughness.wobble } else { none },
          )}
        </dd>
      </div>
      <div><dt>"Lag added"</dt><dd>{lag(@chosen)}</dd></div>
      <div><dt>"Longest trail"</dt><dd>"{@chosen.trail.to_fixed(0)} px"</dd></div>
    </dl>
    <p class="note">
      "Draw with the preview on to feel the lag. Your recorded samples stay as they are."
    </p>
  </div>
}

// One sentence about the session, and a button to try what it says.
pub view Advice() {
  <div class="advice">
    match needed_level(desk.outcomes) {
      _ if desk.roughness.count == 0 => <p>
        "Draw a long, slow line to see what smoothing it needs."
      </p>
      some(0) => <p><strong>"No smoothing is needed."</strong>" These lines are already steady."</p>
      some(level) => {
        needed = desk.outcomes[level]
        <p>
          <strong>"{needed.window_ms} ms of smoothing"</strong>
          " steadies these lines, and adds {lag(needed)} of lag."
        </p>
        <button
          aria-pressed={preview.level == level}
          on.click={preview.set_level(if preview.level == level { 0 } else { level })}
        >
          "Preview"
        </button>
      }
      none => <p>
        <strong>"No setting here steadies these lines."</strong>" Even the best leaves some wobble."
      </p>
    }
  </div>
}

// A bar for each setting, as high as the wobble that it leaves.
view Chart() {
  live top =
    max(largest(desk.outcomes.map(outcome => outcome.roughness.wobble)), 1.5 * steady_wobble)

  fn height(wobble: F64) -> F64 { (100.0 * wobble / @top).round() }

  <figure>
    <figcaption>"Wobble left by each setting, in ms"</figcaption>
    <div class="bars">
      <span class="steady" style.bottom="{height(steady_wobble)}%">"steady"</span>
      for level, outcome in desk.outcomes {
        <button
          class="plain"
          class.enough={outcome.roughness.wobble <= steady_wobble}
          aria-label="Smooth over {outcome.window_ms} ms"
          aria-pressed={preview.level == level}
          tabindex="-1"
          on.click={preview.set_level(level)}
        >
          <span class="bar" style.height="{height(outcome.roughness.wobble)}%"></span>
          <span class="setting">"{outcome.window_ms}"</span>
        </button>
      }
    </div>
  </figure>
}
