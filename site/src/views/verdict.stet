// The diagnosis, in words.
import icons { Icon }
import ../rules/diagnosis { Clue, Suspect, clues }
import ../rules/traces { percent }
import ../state/desk
import ./smoothing_panel { Advice }
import ./words { amount }

// What was seen, and what to try.
fn describe(clue: Clue) -> (Text, Str) {
  match clue {
    :tremor(pixels) =>
      ("Tremor of {amount(:wobble, pixels)}.", "Draw faster, from the elbow, or add smoothing.")
    :hooks(count) =>
      ("{count.with_noun("hooked ending", "hooked endings")}.", "Lift the tip before you move on.")
    :jitter(pixels) if is_all_mouse() => (
      "Jitter of {amount(:wobble, pixels)}.",
      "A mouse moves in whole pixels, so a little is normal.",
    )
    :jitter(pixels) => (
      "Jitter of {amount(:wobble, pixels)}.",
      "It's too quick to be a hand. Move the tablet away from chargers and screens.",
    )
    :firm_dropouts(count) if is_all_mouse() =>
      ("{count.with_noun("dropout", "dropouts")}.", "The button may be worn.")
    :firm_dropouts(count) =>
      ("{count.with_noun("dropout", "dropouts")}.", "Check the nib, the battery and the cable.")
    :light_dropouts(count) => (
      "{count.with_noun("dropout", "dropouts")} at a light touch.",
      "Lower the driver's click threshold.",
    )
    :ceilings(count) => (
      "Pressure hit its ceiling {count.with_noun("time", "times")}.",
      "That makes blobs. Choose a firmer pressure curve, or press less.",
    )
    :low_ceilings(count, level) => (
      "Pressure stuck at {amount(:pressure, percent(level))} {count.with_noun("time", "times")}.",
      "It never went higher, so check the top of the pressure curve.",
    )
  }
}

fn is_all_mouse() -> Bool { desk.strokes.all(stroke => stroke.device == :mouse) }

// Finding nothing only clears a suspect if there was something to measure.
fn all_clear(suspect: Suspect) -> Str {
  match suspect {
    :settings if desk.sensing.is_empty() => "No pressure was reported, so there's none to judge."
    :settings => "Pressure never sticks at its ceiling."
    :hand if desk.roughness.count == 0 => "No hooks. Draw a long, slow line to test for tremor."
    :hand => "No hooks, and no tremor to speak of."
    :pen if desk.roughness.count == 0 =>
      "Nothing so far. Draw a long, slow line to test for jitter."
    :pen => "No jitter to speak of, and it keeps contact."
  }
}

pub view Verdict() {
  live found = clues(desk.roughness, desk.findings)

  <div class="verdict">
    for suspect in Suspect.all {
      <SuspectCard suspect={suspect} found={@found.filter(clue => clue.suspect() == suspect)}/>
    }
    <Advice/>
  </div>
}

view SuspectCard(suspect: Suspect, found: List<Clue>) {
  <article class={suspect.name}>
    <h3>
      match suspect {
        :hand => <Icon name={icons.hand}/>
        :pen => <Icon name={icons.pen}/>
        :settings => <Icon name={icons.sliders_horizontal}/>
      }
      if suspect == :pen and is_all_mouse() { "Your mouse" } else { {suspect.label} }
      if found.is_empty() {
        <span class="badge">"Nothing found"</span>
      } else {
        <span class="badge warning">"Likely cause"</span>
      }
    </h3>
    for i, clue in found key i {
      (seen, advice) = describe(clue)
      <p><strong>{seen}</strong>" {advice}"</p>
    }
    if found.is_empty() { <p>{all_clear(suspect)}</p> }
  </article>
}
