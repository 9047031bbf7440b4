// Which sides there are to compare, and which two are compared at first.
import ./recording { Device }
import ./takes { Takes }

pub table When | label: Str {
  before       | "Before"
  after        | "After"
}

// One device's strokes in one take.
pub data Pick { number: Int, device: Device }

pub fn picks_in(takes: Takes) -> List<Pick> {
  // A take is offered for just the devices that drew in it.
  claim every pick: Pick {
    result.has(pick)
      == (0 <= pick.number < takes.all.size
        and takes.all[pick.number].analysis.recording.strokes.any(it => it.device == pick.device))
  }

  var picks = List<Pick>()
  for number, one in takes.all {
    for device in Device.all {
      if one.analysis.recording.strokes.any(stroke => stroke.device == device) {
        picks.push(Pick { number, device })
      }
    }
  }

  picks
}

// Where a side is now, if it still has ink. `gone` is the number that a removed take had.
pub fn Pick.after_removal(self, gone: Int?, takes: Takes) -> Pick? {
  claim if result is some(pick) { picks_in(takes).has(pick) and pick.device == @device }

  if gone == @number { return none }
  moved_up = gone is some(number) and number < @number
  pick = Pick { ..self, number: if moved_up { @number - 1 } else { @number } }
  if picks_in(takes).has(pick) { pick } else { none }
}

// The two sides to show, given any that she has picked.
pub fn shown_pair(takes: Takes, before: Pick?, after: Pick?) -> (Pick, Pick)? {
  // A side shows what was picked for it, and only she can set one against itself.
  claim if result is some((left, right)) {
    left == (before else left)
      and right == (after else right)
      and (left != right or (before is not none and after is not none))
  }

  (first, second) = try usual_pair(picks_in(takes))
  (one, other) = if after == first or before == second { (second, first) } else { (first, second) }
  (before else one, after else other)
}

// The last two takes with ink, by the same device if one drew in both. A lone take's first two
// devices are compared with each other.
fn usual_pair(picks: [Pick]) -> (Pick, Pick)? {
  newest = (try picks.last()).number
  afters = picks.filter(pick => pick.number == newest)
  befores = picks.filter(pick => pick.number == newest - 1)
  for before in befores {
    if afters.first_where(pick => pick.device == before.device) is some(after) {
      return (before, after)
    }
  }

  before = befores.first() else afters[0]
  (before, try afters.first_where(pick => pick != before))
}
