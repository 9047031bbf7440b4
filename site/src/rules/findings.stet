// All that's wrong with a recording's strokes, in the order that it happened.
import ./dropouts { Break, dropouts }
import ./hooks { Hook, hook_at_end }
import ./ink { Place }
import ./period { Period }
import ./pieces { is_recorded }
import ./pressure {
  ceiling_of, devices_with_pressure, has_pressure, inked_spans, is_plateau, plateaus,
  was_drawn_with_pressure,
}
import fields
import ./recording { Device, Pressure, Recording, Sample }

pub table Kind | label: Str {
  hook         | "Hook"
  ceiling      | "Ceiling"
  dropout      | "Dropout"
}

pub Kind is fields.Fields

pub type Fault = hook(Hook) | ceiling(level: Pressure) | dropout(Break)

// It covers the samples from `first` to `last`, with both.
pub data Finding { fault: Fault, first: Place, last: Place }

pub fn Finding.kind(self) -> Kind {
  match @fault {
    :hook(_) => :hook
    :ceiling(_) => :ceiling
    :dropout(_) => :dropout
  }
}

pub fn Finding.period(self, recording: Recording) -> Period {
  Period {
    from: recording.strokes[@first.stroke].samples[@first.sample].time,
    to: recording.strokes[@last.stroke].samples[@last.sample].time,
  }
}

pub fn findings_in(recording: Recording) -> List<Finding> {
  claim every finding in result { is_warranted(finding, recording) }

  // Nothing that a detector finds is left out.
  claim every gap in dropouts(recording) {
    any finding in result { finding.fault == :dropout(gap) }
  }

  claim every stroke in 0..recording.strokes.size { has_ceilings_of(result, recording, stroke) }
  claim every stroke in 0..recording.strokes.size {
    has_hook_of(result, recording, dropouts(recording), stroke)
  }

  claim every i in 1..result.size { not result[i].first.is_before(result[i - 1].first) }

  breaks = dropouts(recording)
  all = breaks.map(found => Finding { fault: :dropout(found), first: found.last, last: found.next })
    + hooks(recording, breaks)
    + ceilings(recording)
  all.sorted_by(finding => (finding.first.stroke, finding.first.sample))
}

// Only a break that passes the rule for dropouts is reported as one, and a device without pressure
// gets no finding that rests on pressure.
spec fn is_warranted(finding: Finding, recording: Recording) -> Bool {
  (first, last) = (finding.first, finding.last)
  is_recorded(recording, first)
    and is_recorded(recording, last)
    and first.is_before(last)
    and match finding.fault {
      :hook(_) => first.stroke == last.stroke
      :ceiling(level) => was_drawn_with_pressure(recording, first.stroke)
        and first.stroke == last.stroke
        and level == ceiling_of(recording, recording.strokes[first.stroke].device)
        and is_plateau(
          recording.strokes[first.stroke].samples,
          level,
          first.sample,
          last.sample + 1,
        )
      :dropout(found) => found.is_dropout()
        and (first, last) == (found.last, found.next)
        and found.is_in(recording)
        and found.has_recorded_headings(recording)
        and found.suits_its_device(recording)
    }
}

// If the stroke was drawn with pressure, each of its plateaus at the ceiling has a finding.
spec fn has_ceilings_of(findings: [Finding], recording: Recording, stroke: Int) -> Bool {
  level = ceiling_of(recording, recording.strokes[stroke].device)
  not was_drawn_with_pressure(recording, stroke)
    or every span in plateaus(recording.strokes[stroke].samples, level) {
      any finding in findings {
        finding.fault == :ceiling(level)
          and finding.first == Place { stroke, sample: span.from }
          and finding.last == Place { stroke, sample: span.to - 1 }
      }
    }
}

// If the stroke's ink ends in a hook, and not at a dropout, that has a finding.
spec fn has_hook_of(
  findings: [Finding],
  recording: Recording,
  breaks: [Break],
  stroke: Int,
) -> Bool {
  drawn = recording.strokes[stroke]
  hook = hook_at_end(up_to_last_ink(drawn.samples, has_pressure(recording, drawn.device)))
    else return true
  (any gap in breaks { gap.last.stroke == stroke and not gap.is_fade() })
    or any finding in findings {
      finding.fault is :hook(_) and finding.first == Place { stroke, sample: hook.corner }
    }
}

// A stroke that a dropout cut short hasn't really ended, so it has no hook.
fn hooks(recording: Recording, breaks: [Break]) -> List<Finding> {
  claim every finding in result {
    finding.fault is :hook(_) and is_warranted(finding, recording)
  }

  claim every stroke in 0..recording.strokes.size { has_hook_of(result, recording, breaks, stroke) }

  sensing = devices_with_pressure(recording)
  cut_short = Set.of(breaks.filter(found => not found.is_fade()).map(found => found.last.stroke))
  var found = List<Finding>()
  for i, stroke in recording.strokes {
    if cut_short.has(i) { continue }
    hook = hook_at_end(up_to_last_ink(stroke.samples, sensing.has(stroke.device))) else continue
    (first, last) =
      (Place { stroke: i, sample: hook.corner }, Place { stroke: i, sample: hook.tip })
    found.push(Finding { fault: :hook(hook), first, last })
  }

  found
}

// Ink tapers off to the first sample that has no pressure, and nothing shows after that.
fn up_to_last_ink(samples: [Sample], can_fade: Bool) -> [Sample] {
  samples.first_items(inked_spans(samples, can_fade).last().map(span => span.to + 1) else 0)
}

fn ceilings(recording: Recording) -> List<Finding> {
  claim every finding in result { is_warranted(finding, recording) }
  claim every stroke in 0..recording.strokes.size { has_ceilings_of(result, recording, stroke) }

  var found = List<Finding>()
  sensing = devices_with_pressure(recording)
  for count, device in sensing {
    invariant every i, stroke in recording.strokes {
      if sensing[..count].has(stroke.device) { has_ceilings_of(found, recording, i) }
    }

    found.append(ceilings_of(recording, device))
  }

  found
}

fn ceilings_of(recording: Recording, device: Device) -> List<Finding> {
  proved require has_pressure(recording, device)
  claim every finding in result { is_warranted(finding, recording) }
  claim every i, stroke in recording.strokes {
    if stroke.device == device { has_ceilings_of(result, recording, i) }
  }

  level = ceiling_of(recording, device)
  var found = List<Finding>()
  for i, stroke in recording.strokes {
    if stroke.device != device { continue }
    found.append(plateaus(stroke.samples, level).map(span => Finding {
      fault: :ceiling(level),
      first: Place { stroke: i, sample: span.from },
      last: Place { stroke: i, sample: span.to - 1 },
    }))
  }

  found
}
