// The diagnosis, in words.
import icons { Icon }
import ../rules/diagnosis { Caveat, Clue, Diagnosis, Suspect, badge_for, diagnosis_of }
import ../rules/findings { Kind }
import ../rules/recording { Device }
import ../rules/traces { percent }
import ../state/desk
import ./finding_marks { KindIcon }
import ./smoothing_panel { SmoothingAdvice }
import ./words { amount, lead_in }

live diagnoses = desk.devices.map(device => diagnosis_of(desk.analysis, desk.findings, device))

fn times(count: Int) -> Text {
  if count == 1 { "once" } else { "{count} times" }
}

fn seen(clue: Clue) -> Text {
  match clue {
    :tremor(pixels) => "Tremor of {amount(:wobble, pixels)}."
    :hooks(count) => "{count.with_noun("hooked ending", "hooked endings")}."
    :jitter(pixels) => "Jitter of {amount(:wobble, pixels)}."
    :firm_dropouts(count) => "{count.with_noun("dropout", "dropouts")}."
    :light_dropouts(count) => "{count.with_noun("dropout", "dropouts")} at a light touch."
    :ceilings(count) => "Pressure hit its ceiling {times(count)}."
    :low_ceilings(count, level) =>
      "Pressure stuck at {amount(:pressure, percent(level))} {times(count)}."
  }
}

table remedy(clue: Clue, drawn_with: Device) -> Str {
  :tremor(_)          | _      => "Draw faster, from the elbow, or add smoothing."
  :hooks(_)           | :mouse => "Let go of the button before you move on."
  :hooks(_)           | _      => "Lift the tip before you move on."
  :jitter(_)          | :pen   => "It's too quick for a hand. Keep the tablet away from chargers, and out of mouse mode."
  :jitter(_)          | :mouse => "A mouse moves in whole pixels, so a little is normal."
  :jitter(_)          | :touch => "A finger's position is rough, so a little is normal."
  :firm_dropouts(_)   | :pen   => "Check the nib, the battery and the cable."
  :firm_dropouts(_)   | :mouse => "The button may be worn."
  :firm_dropouts(_)   | :touch => "Clean the screen, or unplug its charger."
  :light_dropouts(_)  | _      => "Lower the driver's click threshold."
  :ceilings(_)        | _      => "That makes blobs. Choose a firmer pressure curve, or press less."
  :low_ceilings(_, _) | _      => "It never went higher, so check the top of the pressure curve."
}

// A clue carries the mark that its findings have on the paper and the timeline.
table mark_for(clue: Clue) -> Kind? {
  :tremor(_) or :jitter(_)                => none
  :hooks(_)                               => :hook
  :firm_dropouts(_) or :light_dropouts(_) => :dropout
  :ceilings(_) or :low_ceilings(_, _)     => :ceiling
}

table warning(caveat: Caveat) -> Str {
  :hidden_tremor => "The jitter may hide a tremor, as the two can't be told apart in these lines."
  :hidden_jitter => "A shake may hide some jitter, as the two can't be told apart in these lines."
  :too_short     => "Some strokes are too short to measure. Draw a long, slow line to test for tremor."
}

// Finding nothing only clears a suspect if there was something to measure.
fn all_clear(suspect: Suspect, evidence: [Diagnosis]) -> Str {
  is_measured = evidence.any(it => it.reading.is_measured())
  is_of_longer_lines = evidence.any(it => it.reading.is_of_longer_lines())
  match suspect {
    :settings if desk.sensing.is_empty() => "No pressure was reported, so there's none to judge. If you drew with a pen, check its driver."
    :settings => "Pressure never sticks at its ceiling."
    :hand if not is_measured => "No hooks. Draw a long, slow line to test for tremor."
    :hand if is_of_longer_lines => "No hooks, and no tremor to speak of in your longer lines."
    :hand => "No hooks, and no tremor to speak of."
    :pen if not is_measured => "Nothing so far. Draw a long, slow line to test for jitter."
    :pen => "No jitter to speak of, and it keeps contact."
  }
}

pub view Verdict() {
  <div class="verdict">
    <SuspectCard suspect={:hand} name="hand" evidence={@diagnoses}/>
    for found in @diagnoses {
      <SuspectCard suspect={:pen} name={found.device.label} evidence={[found]}/>
    }
    <SuspectCard suspect={:settings} name="settings" evidence={@diagnoses}/>
    <SmoothingAdvice/>
  </div>
}

view SuspectCard(suspect: Suspect, name: Str, evidence: List<Diagnosis>) {
  live badge = badge_for(suspect, evidence)
  live caveats = Caveat.all.filter(caveat => caveat.suspect == suspect).flat_map(caveat => {
    evidence
      .filter(found => caveat.applies_to(found.reading))
      .map(found => "{lead_in(found.device, evidence.size)}{warning(caveat)}")
  })

  <article class={suspect.name}>
    <h3>
      match suspect {
        :hand => <Icon name={icons.hand}/>
        :pen => <Icon name={icons.pen}/>
        :settings => <Icon name={icons.sliders_horizontal}/>
      }
      "Your {name}"
      <span
        class="badge"
        class.warning={@badge == :likely_cause}
        class.hue-1={@badge == :now_and_then}
      >
        {@badge.label}
      </span>
    </h3>
    for found in evidence {
      for i, clue in found.clues key i {
        if clue.suspect() == suspect {
          <ClueLine clue={clue} found={found} lead={lead_in(found.device, evidence.size)}/>
        }
      }
    }
    for sentence in @caveats { <p>{sentence}</p> }
    if @badge == :nothing_found and @caveats.is_empty() {
      <p>{all_clear(suspect, evidence)}</p>
    }
  </article>
}

view ClueLine(clue: Clue, found: Diagnosis, lead: Str) {
  <p>
    if mark_for(clue) is some(kind) {
      <span class="mark {kind.name}"><KindIcon kind={kind}/></span>
    }
    {lead}
    <strong>{seen(clue)}</strong>
    if found.share_of(clue) is some(among) {
      " In {among.count} of {among.lines.with_noun("line", "lines")}."
    }
    " {remedy(clue, found.device)}"
  </p>
}
