// Whether a change helped. Each side is one device's strokes in one take, and less is better.
import fields
import ./advice { advice_for }
import ./analysis { Analysis }
import ./baseline { is_over_a_tenth_short }
import ./diagnosis { Diagnosis, Suspect, diagnosis_of, may_be_hidden }
import ./findings { Finding, Kind }
import ./lines { Share }
import ./outcomes { device_outcomes }
import ./pressure { has_pressure }
import ./recording { Device }
import ./sides { When }
import ./tally { Tally }

const changed_size = 0.75
const fewest_lines = 3

// More pixels of jitter than this can hide a hook.
const most_jitter_for_hooks = 0.5

pub table Trouble | label: Str {
  tremor          | "Tremor"
  jitter          | "Jitter"
  hooks           | "Hooks"
  dropouts        | "Dropouts"
  ceilings        | "Ceilings"
}

pub table Change | label: Str {
  better         | "Better"
  worse          | "Worse"
  unclear        | "No clear change"
  unknown        | "Can't tell"
}

pub Change is fields.Fields

// `step` is in pixels, if the side moves in whole ones.
pub data Side { diagnosis: Diagnosis, has_pressure: Bool, step: F64? }

pub fn Side.of(analysis: Analysis, findings: [Finding], device: Device) -> Side {
  Side {
    diagnosis: diagnosis_of(analysis, findings, device),
    has_pressure: has_pressure(analysis.recording, device),
    step: Tally.of(analysis, device).usual_step(),
  }
}

fn Side.tremor(self) -> F64 { @diagnosis.reading.tremor() }

fn Side.jitter(self) -> F64 { @diagnosis.reading.jitter() }

// What one side shows of one trouble. A share that `is_telling` can be compared.
pub type Figure =
  | size(pixels: F64, is_named: Bool)
  | share(share: Share, is_telling: Bool)
  | nothing_to_measure
  | too_short
  | may_be_hidden
  | no_pressure

pub fn Side.figure(self, trouble: Trouble) -> Figure {
  clues = @diagnosis.clues
  match trouble {
    :tremor => @size(:hand, @tremor(), clues.any(clue => clue is :tremor(_)))
    :jitter => @size(:pen, @jitter(), clues.any(clue => clue is :jitter(_)))
    :hooks => @share(:hook, is_masked: @jitter() > most_jitter_for_hooks)
    :dropouts => @share(:dropout)
    :ceilings => if @has_pressure { @share(:ceiling) } else { :no_pressure }
  }
}

fn Side.size(self, suspect: Suspect, pixels: F64, is_named: Bool) -> Figure {
  if not @diagnosis.reading.is_measured() { return :nothing_to_measure }
  if suspect == :hand and @diagnosis.reading.is_too_short() { return :too_short }
  if may_be_hidden(suspect, @diagnosis.reading) { return :may_be_hidden }
  :size(pixels, is_named)
}

fn Side.share(self, kind: Kind, is_masked: Bool = false) -> Figure {
  claim result is :share(found, _)
    and found.count == @lines_with(kind)
    and found.lines == @diagnosis.lines.size

  share = Share.among(@diagnosis.lines, finding => finding.kind() == kind)
  :share(share, share.lines >= fewest_lines and not is_masked)
}

spec fn Side.has_measured(self, trouble: Trouble) -> Bool {
  (reading, lines) = (@diagnosis.reading, @diagnosis.lines.size)
  match trouble {
    :tremor =>
      reading.whole.count != 0 and not reading.is_too_short() and not may_be_hidden(:hand, reading)
    :jitter => reading.whole.count != 0 and not may_be_hidden(:pen, reading)
    :hooks => lines >= 3 and not (@jitter() > 0.5)
    :dropouts => lines >= 3
    :ceilings => lines >= 3 and @has_pressure
  }
}

// The rule for a change, where this side is the worse one.
spec fn Side.is_far_worse(self, other: Side, trouble: Trouble) -> Bool {
  match trouble {
    :tremor => @diagnosis.clues.any(clue => clue is :tremor(_))
      and other.tremor() < @tremor()
      and other.tremor() <= 0.75 * @tremor()
    :jitter => @diagnosis.clues.any(clue => clue is :jitter(_))
      and other.jitter() < @jitter()
      and other.jitter() <= 0.75 * @jitter()
    :hooks => @has_far_larger_share(other, :hook)
    :dropouts => @has_far_larger_share(other, :dropout)
    :ceilings => @has_far_larger_share(other, :ceiling)
  }
}

spec fn Side.has_far_larger_share(self, other: Side, kind: Kind) -> Bool {
  is_past_chance(
    @lines_with(kind),
    @diagnosis.lines.size,
    other.lines_with(kind),
    other.diagnosis.lines.size,
  )
}

// Whether a of m lines is clearly more than b of n.
spec fn is_past_chance(a: Int, m: Int, b: Int, n: Int) -> Bool {
  a >= 3
    and a * n > b * m
    and (a * n - b * m) * (a * n - b * m) * (m + n) > 4 * (a + b) * (m + n - (a + b)) * m * n
}

spec fn Side.is_measurably_worse(self, other: Side, trouble: Trouble) -> Bool {
  @has_measured(trouble) and other.has_measured(trouble) and @is_far_worse(other, trouble)
}

// The rules for a change that may not be this row's own, where this side is the worse one.
spec fn Side.may_only_seem_worse(self, other: Side, trouble: Trouble) -> Bool {
  are_both_within_half_a_step = @step is some(step)
    and other.step is some(others_step)
    and @jitter() <= step / 2.0
    and other.jitter() <= others_step / 2.0
  @is_measurably_worse(other, trouble) and match trouble {
    :tremor => other.tremor() + other.diagnosis.reading.most_jitter() > 0.75 * @tremor()
    :jitter => are_both_within_half_a_step
    :hooks => other.is_measurably_worse(self, :jitter) and not are_both_within_half_a_step
    else => false
  }
}

pub fn change_in(trouble: Trouble, before: Side, after: Side) -> Change {
  // What wasn't measured is never called better or worse, and what was gets an answer, unless that
  // would be a Better or a Worse that's in doubt.
  claim (result == :unknown)
    == (not (before.has_measured(trouble) and after.has_measured(trouble))
      or before.may_only_seem_worse(after, trouble)
      or after.may_only_seem_worse(before, trouble))
  claim result == :unknown or (result == :better) == before.is_far_worse(after, trouble)
  claim result == :unknown or (result == :worse) == after.is_far_worse(before, trouble)

  if doubt_about(trouble, before, after) is none {
    apparent_change(trouble, before, after)
  } else {
    :unknown
  }
}

// Why figures that differ may not mean a change. One side's jitter may hide a tremor or hooks, and
// how much jitter whole steps make depends on the hand.
pub type Doubt = hidden_tremor(When) | hidden_hooks(When) | whole_steps

pub fn doubt_about(trouble: Trouble, before: Side, after: Side) -> Doubt? {
  // There's a reason for just the rows that are in doubt, and it names the side that seems better.
  spec seems_better = before.may_only_seem_worse(after, trouble)
  spec seems_worse = after.may_only_seem_worse(before, trouble)
  claim match result {
    none => not seems_better and not seems_worse
    some(:hidden_tremor(when)) => trouble == :tremor
      and if when == :after { seems_better } else { seems_worse }
    some(:hidden_hooks(when)) => trouble == :hooks
      and if when == :after { seems_better } else { seems_worse }
    some(:whole_steps) => trouble == :jitter and (seems_better or seems_worse)
  }

  is_only_steps = before.has_only_steps() and after.has_only_steps()
  jitter = apparent_change(:jitter, before, after)
  match (trouble, apparent_change(trouble, before, after)) {
    (:tremor, :better) if after.may_hide_tremor_of(before) => :hidden_tremor(:after)
    (:tremor, :worse) if before.may_hide_tremor_of(after) => :hidden_tremor(:before)
    (:jitter, :better | :worse) if is_only_steps => :whole_steps
    (:hooks, :better) if jitter == :worse and not is_only_steps => :hidden_hooks(:after)
    (:hooks, :worse) if jitter == :better and not is_only_steps => :hidden_hooks(:before)
    else => none
  }
}

fn Side.may_hide_tremor_of(self, other: Side) -> Bool {
  @tremor() + @diagnosis.reading.most_jitter() > changed_size * other.tremor()
}

// Steps alone make up to half a step of jitter.
fn Side.has_only_steps(self) -> Bool { @step is some(step) and @jitter() <= step / 2.0 }

// What one row's figures say, if they're taken at their word.
fn apparent_change(trouble: Trouble, before: Side, after: Side) -> Change {
  match (before.figure(trouble), after.figure(trouble)) {
    (:size(was, was_named), :size(now, is_named)) =>
      change(was_named and is_far_larger(was, now), is_named and is_far_larger(now, was))
    (:share(was, true), :share(now, true)) =>
      change(is_far_commoner(was, now), is_far_commoner(now, was))
    else => :unknown
  }
}

table change(has_fallen: Bool, has_risen: Bool) -> Change {
  true  | false => :better
  false | true  => :worse
  _     | _     => :unclear
}

fn is_far_larger(size: F64, other: F64) -> Bool { other < size and other <= changed_size * size }

// The gap between the shares has to be over 2√(p(1−p)(1/m+1/n)). That's squared here, and
// multiplied by m²n²(m+n), so that a gap which just reaches it isn't decided by rounding.
fn is_far_commoner(share: Share, other: Share) -> Bool {
  claim result == is_past_chance(share.count, share.lines, other.count, other.lines)

  (m, n) = (i128(share.lines), i128(other.lines))
  faulty = i128(share.count + other.count)
  gap = i128(share.count) * n - i128(other.count) * m
  share.count >= fewest_lines
    and gap > 0
    and gap * gap * (m + n) > 4 * faulty * (m + n - faulty) * m * n
}

pub proof fn swapping_only_swaps_better_and_worse(trouble: Trouble, one: Side, other: Side) {
  claim if change_in(trouble, one, other) returns forward
      and change_in(trouble, other, one) returns backward {
    backward == match forward {
      :better => Change.worse
      :worse => Change.better
      else => forward
    }
  }
}

// Once 3 s of a device's long, slow lines were measured, nothing says that its strokes are too
// short, however many are. With less, it's never called steady if over a tenth is short.
pub proof fn enough_gets_an_answer(analysis: Analysis, findings: [Finding], device: Device) {
  spec drawn = Tally.of(analysis, device).baselines()
  spec has_enough = drawn.sum(it => it.slow_time) >= 3_000_000
  claim if Side.of(analysis, findings, device) returns side {
    reading = side.diagnosis.reading
    reading.is_too_short() == (is_over_a_tenth_short(drawn) and not has_enough)
      and if has_enough { side.figure(:tremor) is not :too_short }
  }

  claim if device_outcomes(analysis, device) returns outcomes {
    if has_enough {
      advice_for(outcomes) is not some(:too_short | :at_least(_))
    } else if is_over_a_tenth_short(drawn) {
      advice_for(outcomes) is not some(:already_steady | :steadied_by(_))
    }
  }
}

// Nobody is told that a change helped when it left as much of a trouble, or more.
pub proof fn better_means_less(trouble: Trouble, before: Side, after: Side) {
  claim if change_in(trouble, before, after) returns found and found == :better {
    match trouble {
      :tremor => after.tremor() < before.tremor()
      :jitter => after.jitter() < before.jitter()
      :hooks => after.has_smaller_share(before, :hook)
      :dropouts => after.has_smaller_share(before, :dropout)
      :ceilings => after.has_smaller_share(before, :ceiling)
    }
  }
}

// Nobody's hand is praised or blamed if one shake could be behind both sides' readings.
pub proof fn the_same_shake_is_no_change(pixels: F64, before: Side, after: Side) {
  require 0.01 <= pixels <= 1_000_000.0
  require before.could_shake_by(pixels) and after.could_shake_by(pixels)
  claim if change_in(:tremor, before, after) returns found { found is :unknown | :unclear }

  prove 0.75 * before.tremor() < pixels
  prove 0.75 * after.tremor() < pixels
}

// Jitter can hide as much tremor as its own size.
spec fn Side.could_shake_by(self, pixels: F64) -> Bool {
  @tremor() <= pixels <= @tremor() + @diagnosis.reading.most_jitter()
}

// Nobody is told both that their pen got better and their hooks worse, or the other way round.
pub proof fn hooks_never_go_against_jitter(before: Side, after: Side) {
  claim if change_in(:hooks, before, after) returns hooks
      and change_in(:jitter, before, after) returns jitter {
    (hooks, jitter) is not ((:better, :worse) | (:worse, :better))
  }
}

spec fn Side.lines_with(self, kind: Kind) -> Int {
  @diagnosis.lines.count(line => line.findings.any(finding => finding.kind() == kind))
}

spec fn Side.has_smaller_share(self, other: Side, kind: Kind) -> Bool {
  @lines_with(kind) * other.diagnosis.lines.size < other.lines_with(kind) * @diagnosis.lines.size
}
