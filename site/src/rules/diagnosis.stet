// What each trouble most likely comes from.
import ./analysis { Analysis }
import ./dropouts { Break }
import ./findings { Finding, findings_in }
import ./lines { Line, Share, lines_in }
import ./pressure { has_pressure, nearly_full }
import ./reading { Reading }
import ./recording { Device, Pressure, Recording }
import ./roughness { Roughness }
import ./tally { Tally }

// A line that breaks at less than this was hardly touching, so the pen itself may be sound.
pub const feather_light = 1_200

// A fault that's in at most one of this many lines comes only now and then.
const rarity = 12

pub type Suspect = hand | pen | settings

pub type Clue =
  | tremor(pixels: F64)
  | hooks(count: Int)
  | jitter(pixels: F64)
  | firm_dropouts(count: Int)
  | light_dropouts(count: Int)
  | ceilings(count: Int)
  | low_ceilings(count: Int, level: Pressure)

pub fn Clue.suspect(self) -> Suspect {
  match self {
    :tremor(_) | :hooks(_) => :hand
    :jitter(_) | :firm_dropouts(_) => :pen
    :light_dropouts(_) | :ceilings(_) | :low_ceilings(_, _) => :settings
  }
}

// Whether this finding is one of those that the clue is about.
fn Clue.covers(self, finding: Finding) -> Bool {
  match finding.fault {
    :hook(_) => self is :hooks(_)
    :dropout(gap) if is_light(gap) => self is :light_dropouts(_)
    :dropout(_) => self is :firm_dropouts(_)
    :ceiling(_) => self is :ceilings(_) | :low_ceilings(_, _)
  }
}

fn is_light(gap: Break) -> Bool { gap.pressure is some(pressure) and pressure < feather_light }

// What the strokes of one kind of device show.
pub data Diagnosis { key device: Device, reading: Reading, clues: List<Clue>, lines: List<Line> }

// How many of the device's lines have a clue's findings. Tremor and jitter aren't counted.
pub fn Diagnosis.share_of(self, clue: Clue) -> Share? {
  if clue is :tremor(_) | :jitter(_) { return none }
  Share.among(@lines, finding => clue.covers(finding))
}

pub table Badge | label: Str {
  nothing_found | "Nothing found"
  now_and_then  | "Now and then"
  likely_cause  | "Likely cause"
}

// What a suspect's card says, given the diagnosis of each device that it covers.
pub fn badge_for(suspect: Suspect, evidence: [Diagnosis]) -> Badge {
  // However rare a finding is, its card doesn't say that nothing was found.
  claim (result == :nothing_found) == every found in evidence {
    every clue in found.clues { clue.suspect() != suspect }
  }

  claim (result == :likely_cause) == any found in evidence {
    any clue in found.clues {
      clue.suspect() == suspect
        and (clue is :tremor(_) | :jitter(_)
          or 12 * found.lines.count(line => line.findings.any(it => clue.covers(it)))
            > found.lines.size)
    }
  }

  var badge = Badge.nothing_found
  for found in evidence {
    for clue in found.clues {
      if clue.suspect() != suspect { continue }
      share = found.share_of(clue) else return :likely_cause
      if rarity * share.count > share.lines { return :likely_cause }
      badge = :now_and_then
    }
  }

  badge
}

// Each device is judged by its own strokes, so that a mouse's faults aren't put down to a pen.
pub fn diagnosis_of(analysis: Analysis, findings: [Finding], device: Device) -> Diagnosis {
  reading = Tally.of(analysis, device).reading()
  own = findings.filter(
    finding => analysis.recording.strokes[finding.first.stroke].device == device
  )
  lines = lines_in(analysis.recording, findings).filter(line => line.device == device)
  Diagnosis { device, reading, clues: clues(reading, own), lines }
}

pub fn clues(reading: Reading, findings: [Finding]) -> List<Clue> {
  // The settings are only blamed for a ceiling, or for a dropout whose pressure is known.
  claim if result.any(clue => clue.suspect() == :settings) {
    findings.any(finding => rests_on_pressure(finding))
  }

  // Every finding is put down to something that could have caused it.
  claim every finding in findings {
    match finding.fault {
      :hook(_) => result.any(clue => clue.suspect() == :hand)
      :ceiling(_) => result.any(clue => clue.suspect() == :settings)
      :dropout(_) => result.any(clue => clue.suspect() != :hand)
    }
  }

  wobble_clues(reading) + finding_clues(findings)
}

spec fn rests_on_pressure(finding: Finding) -> Bool {
  match finding.fault {
    :hook(_) => false
    :ceiling(_) => true
    :dropout(gap) => gap.is_fade() or gap.pressure is not none
  }
}

// A device without pressure gets no finding about it, and no advice to change its settings,
// whatever else drew beside it.
pub proof fn no_pressure_no_blame(analysis: Analysis, device: Device) {
  require not has_pressure(analysis.recording, device)
  claim if findings_in(analysis.recording) returns findings {
    (every finding in findings {
      analysis.recording.strokes[finding.first.stroke].device != device
        or not rests_on_pressure(finding)
    })
      and if diagnosis_of(analysis, findings, device) returns found {
        found.clues.all(clue => clue.suspect() != :settings)
      }
  }
}

fn wobble_clues(reading: Reading) -> List<Clue> {
  var found = List<Clue>()
  if reading.names_tremor() { found.push(:tremor(reading.tremor())) }
  if reading.names_jitter() { found.push(:jitter(reading.jitter())) }
  found
}

// Tremor or jitter of over 0.2 px in a ragged line is never cleared, whatever the other one is.
// It's named unless the other could have made it, and then its card says that it may be hidden.
pub proof fn neither_hides_the_other(reading: Reading, findings: [Finding]) {
  require reading.whole.wobble > 0.2

  spec roughness = reading.whole
  claim if clues(reading, findings) returns found {
    if roughness.sure_jitter() > 0.2 { found.any(clue => clue is :jitter(_)) }
  }

  claim if clues(reading, findings) returns found {
    if roughness.tremor() > 0.2 and roughness.tremor() >= roughness.false_tremor() {
      found.any(clue => clue is :tremor(_))
    }
  }

  claim if clues(reading, findings) returns found {
    if roughness.jitter > 0.2 {
      found.any(clue => clue is :jitter(_)) or may_be_hidden(:pen, reading)
    }
  }

  claim if clues(reading, findings) returns found {
    if roughness.tremor() > 0.2 {
      found.any(clue => clue is :tremor(_)) or may_be_hidden(:hand, reading)
    }
  }
}

// Neither is blamed for a reading that the other could have made.
pub proof fn neither_is_blamed_for_the_other(reading: Reading, findings: [Finding]) {
  claim if clues(reading, findings) returns found {
    if found.any(clue => clue is :jitter(_)) { reading.whole.sure_jitter() > 0.1 }
  }

  claim if clues(reading, findings) returns found {
    if found.any(clue => clue is :tremor(_)) {
      reading.whole.tremor() >= reading.whole.false_tremor()
        or (reading.short_strokes is :made_up_for(alone) and alone.tremor() >= alone.false_tremor())
    }
  }
}

// Short strokes never lower a tremor that the others name alone, nor clear a hand that they don't.
pub proof fn short_strokes_hide_no_tremor(whole: Roughness, alone: Roughness, findings: [Finding]) {
  spec (both, others) =
    (Reading { whole, short_strokes: :made_up_for(alone) }, Reading { whole: alone })
  claim if clues(both, findings) returns found and clues(others, findings) returns found_alone {
    (every clue in found_alone {
      if clue is :tremor(least) {
        found.any(it => it is :tremor(pixels) and not (pixels < least))
      }
    })
      and if may_be_hidden(:hand, others) {
        found.any(clue => clue is :tremor(_)) or may_be_hidden(:hand, both)
      }
  }
}

// Whether the hand's tremor, or the device's jitter, can be neither named nor ruled out.
pub fn may_be_hidden(suspect: Suspect, reading: Reading) -> Bool {
  match suspect {
    :hand => reading.may_have_hidden_tremor()
    :pen => reading.may_have_hidden_jitter()
    :settings => false
  }
}

// Why a suspect isn't cleared by one device's strokes, apart from its clues.
pub table Caveat | suspect: Suspect {
  hidden_tremor  | :hand
  hidden_jitter  | :pen
  too_short      | :hand
}

pub fn Caveat.applies_to(self, reading: Reading) -> Bool {
  match self {
    :hidden_tremor | :hidden_jitter => may_be_hidden(@suspect, reading)
    :too_short => reading.is_too_short()
  }
}

fn finding_clues(findings: [Finding]) -> List<Clue> {
  var hooks = 0, firm = 0, light = 0, full = 0
  var low_levels = List<Pressure>()
  for i, finding in findings {
    invariant hooks >= 0 and firm >= 0 and light >= 0 and full >= 0
    invariant every counted in findings[..i] {
      match counted.fault {
        :hook(_) => hooks > 0
        :ceiling(_) => full > 0 or low_levels.size > 0
        :dropout(_) => firm > 0 or light > 0
      }
    }

    match finding.fault {
      :hook(_) => hooks += 1
      :dropout(gap) if is_light(gap) => light += 1
      :dropout(_) => firm += 1
      :ceiling(level) if level < nearly_full => low_levels.push(level)
      :ceiling(_) => full += 1
    }
  }

  var found = List<Clue>()
  if hooks > 0 { found.push(:hooks(hooks)) }
  if firm > 0 { found.push(:firm_dropouts(firm)) }
  if light > 0 { found.push(:light_dropouts(light)) }
  if full > 0 { found.push(:ceilings(full)) }
  if low_levels.first() is some(level) { found.push(:low_ceilings(low_levels.size, level)) }
  found
}
