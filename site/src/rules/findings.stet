// All that's wrong with a recording's strokes, in the order that it happened.
import ./dropouts { Break, dropouts }
import ./hooks { Hook, hook_at_end }
import ./ink { Place }
import ./pressure {
  ceiling_of, devices_with_pressure, inked_spans, plateaus, was_drawn_with_pressure,
}
import fields
import ./recording { Device, Pressure, Recording, Sample }

pub table Kind | label: Str {
  hook         | "Hook"
  ceiling      | "Ceiling"
  dropout      | "Dropout"
}

pub Kind is fields.Fields

pub type Fault = hook(Hook) | ceiling(level: Pressure) | dropout(Break)

// It covers the samples from `first` to `last`, with both.
pub data Finding { fault: Fault, first: Place, last: Place }

pub fn Finding.kind(self) -> Kind {
  match @fault {
    :hook(_) => :hook
    :ceiling(_) => :ceiling
    :dropout(_) => :dropout
  }
}

pub fn findings_in(recording: Recording) -> List<Finding> {
  claim every finding in result { is_warranted(finding, recording) }

  breaks = dropouts(recording)
  all = breaks.map(found => Finding { fault: :dropout(found), first: found.last, last: found.next })
    + hooks(recording, breaks)
    + ceilings(recording)
  all.sorted_by(finding => (finding.first.stroke, finding.first.sample))
}

// Only a break that passes the rule for dropouts is reported as one, and a device without pressure
// gets no finding that rests on pressure.
spec fn is_warranted(finding: Finding, recording: Recording) -> Bool {
  match finding.fault {
    :hook(_) => true
    :ceiling(_) => was_drawn_with_pressure(recording, finding.first.stroke)
    :dropout(found) => found.is_dropout()
      and (finding.first, finding.last) == (found.last, found.next)
      and found.is_in(recording)
      and found.suits_its_device(recording)
  }
}

// A stroke that a dropout cut short hasn't really ended, so it has no hook.
fn hooks(recording: Recording, breaks: [Break]) -> List<Finding> {
  claim every finding in result { finding.fault is :hook(_) }

  sensing = devices_with_pressure(recording)
  cut_short = Set.of(breaks.filter(found => not found.is_fade()).map(found => found.last.stroke))
  var found = List<Finding>()
  for i, stroke in recording.strokes {
    if cut_short.has(i) { continue }
    hook = hook_at_end(up_to_last_ink(stroke.samples, sensing.has(stroke.device))) else continue
    (first, last) =
      (Place { stroke: i, sample: hook.corner }, Place { stroke: i, sample: hook.tip })
    found.push(Finding { fault: :hook(hook), first, last })
  }

  found
}

// Ink tapers off to the first sample that has no pressure, and nothing shows after that.
fn up_to_last_ink(samples: [Sample], has_pressure: Bool) -> [Sample] {
  samples.first_items(inked_spans(samples, has_pressure).last().map(span => span.to + 1) else 0)
}

fn ceilings(recording: Recording) -> List<Finding> {
  claim every finding in result { is_warranted(finding, recording) }

  var found = List<Finding>()
  for device in devices_with_pressure(recording) {
    level = ceiling_of(recording, device)
    for i, stroke in recording.strokes {
      if stroke.device != device { continue }
      for span in plateaus(stroke.samples, level) {
        first = Place { stroke: i, sample: span.from }
        found.push(Finding {
          fault: :ceiling(level),
          first,
          last: Place { stroke: i, sample: span.to - 1 },
        })
      }
    }
  }

  found
}
