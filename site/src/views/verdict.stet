// The diagnosis, in words.
import icons { Icon }
import ../rules/diagnosis { Clue, Suspect, clues }
import ../rules/findings { Kind }
import ../rules/recording { Device }
import ../rules/traces { percent }
import ../state/desk
import ./finding_marks { KindIcon }
import ./smoothing_panel { Advice }
import ./words { amount }

// The advice is for a pen, unless all of the session was drawn with something else.
live device: Device =
  Device.all.first_where(it => desk.strokes.all(stroke => stroke.device == it)) else :pen

fn times(count: Int) -> Text {
  if count == 1 { "once" } else { "{count} times" }
}

fn seen(clue: Clue) -> Text {
  match clue {
    :tremor(pixels) => "Tremor of {amount(:wobble, pixels)}."
    :hooks(count) => "{count.with_noun("hooked ending", "hooked endings")}."
    :jitter(pixels) => "Jitter of {amount(:wobble, pixels)}."
    :firm_dropouts(count) => "{count.with_noun("dropout", "dropouts")}."
    :light_dropouts(count) => "{count.with_noun("dropout", "dropouts")} at a light touch."
    :ceilings(count) => "Pressure hit its ceiling {times(count)}."
    :low_ceilings(count, level) =>
      "Pressure stuck at {amount(:pressure, percent(level))} {times(count)}."
  }
}

table advice(clue: Clue, drawn_with: Device) -> Str {
  :tremor(_)          | _      => "Draw faster, from the elbow, or add smoothing."
  :hooks(_)           | :mouse => "Let go of the button before you move on."
  :hooks(_)           | _      => "Lift the tip before you move on."
  :jitter(_)          | :pen   => "It's too quick for a hand. Keep the tablet away from chargers, and out of mouse mode."
  :jitter(_)          | :mouse => "A mouse moves in whole pixels, so a little is normal."
  :jitter(_)          | :touch => "A finger's position is rough, so a little is normal."
  :firm_dropouts(_)   | :pen   => "Check the nib, the battery and the cable."
  :firm_dropouts(_)   | :mouse => "The button may be worn."
  :firm_dropouts(_)   | :touch => "Clean the screen, or unplug its charger."
  :light_dropouts(_)  | _      => "Lower the driver's click threshold."
  :ceilings(_)        | _      => "That makes blobs. Choose a firmer pressure curve, or press less."
  :low_ceilings(_, _) | _      => "It never went higher, so check the top of the pressure curve."
}

// A clue carries the mark that its findings have on the paper and the timeline.
table mark_for(clue: Clue) -> Kind? {
  :tremor(_) or :jitter(_)                => none
  :hooks(_)                               => :hook
  :firm_dropouts(_) or :light_dropouts(_) => :dropout
  :ceilings(_) or :low_ceilings(_, _)     => :ceiling
}

// Finding nothing only clears a suspect if there was something to measure.
fn all_clear(suspect: Suspect) -> Str {
  match suspect {
    :settings if desk.sensing.is_empty() => "No pressure was reported, so there's none to judge. If you drew with a pen, check its driver."
    :settings => "Pressure never sticks at its ceiling."
    :hand if desk.roughness.count == 0 => "No hooks. Draw a long, slow line to test for tremor."
    :hand => "No hooks, and no tremor to speak of."
    :pen if desk.roughness.count == 0 =>
      "Nothing so far. Draw a long, slow line to test for jitter."
    :pen => "No jitter to speak of, and it keeps contact."
  }
}

pub view Verdict() {
  live found = clues(desk.roughness, desk.findings)

  <div class="verdict">
    for suspect in Suspect.all {
      <SuspectCard suspect={suspect} found={@found.filter(clue => clue.suspect() == suspect)}/>
    }
    <Advice/>
  </div>
}

view SuspectCard(suspect: Suspect, found: List<Clue>) {
  <article class={suspect.name}>
    <h3>
      match suspect {
        :hand => <Icon name={icons.hand}/>
        :pen => <Icon name={icons.pen}/>
        :settings => <Icon name={icons.sliders_horizontal}/>
      }
      if suspect == :pen { "Your {@device.label}" } else { "Your {suspect.name}" }
      if found.is_empty() {
        <span class="badge">"Nothing found"</span>
      } else {
        <span class="badge warning">"Likely cause"</span>
      }
    </h3>
    for i, clue in found key i {
      <p>
        if mark_for(clue) is some(kind) {
          <span class="mark {kind.name}"><KindIcon kind={kind}/></span>
        }
        <strong>{seen(clue)}</strong>" {advice(clue, @device)}"
      </p>
    }
    if found.is_empty() { <p>{all_clear(suspect)}</p> }
  </article>
}
