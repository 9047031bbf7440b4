import ./cases { blobbed, broken, dash, hooked, noisy, plain }
import ./diagnosis { diagnosis_of }
import ./dropouts { dropouts }
import ./findings { findings_in }
import ./helpers { line, repeated, stroke_of, takes_of, with_takes }
import ./outcomes { device_outcomes }
import ./recording { Device, Sample, Stroke, millisecond }
import ./spans { Span }
import ./takes { Takes }

// One sample of each of these strokes.
fn touching(strokes: [Int]) -> Selection {
  rows: List<List<Span>> = List.filled_by((strokes.max() else -1) + 1, i => if strokes.has(i) {
    [Span { from: 0, to: 1 }]
  } else {
    []
  })

  Selection { strokes: rows }
}

fn without(take takes: Takes, number: Int, strokes: [Int]) -> Takes {
  _ = takes.remove(number, touching(strokes))
  takes
}

// When each take's strokes start, in milliseconds.
fn starts(takes: Takes) -> List<List<Int>> {
  takes.all.map(one => one.analysis.recording.strokes.map(stroke => stroke.start() / millisecond))
}

test "the stroke after removed ones starts when the first of them did, even in a later take" {
  takes = with_takes([[100, 300, 600, 1000].map(ms => dash(ms)), [1500, 2100].map(ms => dash(ms))])
  expect starts(without(takes, 0, [1])) == [[100, 300, 700], [1200, 1800]]
  expect starts(without(takes, 0, [0, 1])) == [[100, 500], [1000, 1600]]
  expect starts(without(takes, 0, [0, 2])) == [[100, 400], [900, 1500]]
  expect starts(without(takes, 0, [2, 3])) == [[100, 300], [600, 1200]]
  expect starts(without(takes, 1, [0])) == [[100, 300, 600, 1000], [1500]]
  expect without(takes, 0, []) == takes
}

test "an older take goes with its last stroke, and the newest stays" {
  var takes = takes_of(repeated(3, plain()).map(it => repeated(1, it)))
  takes.rename(1, "new nib")
  expect takes.remove(0, touching([0]))
  expect [0, 1].map(it => takes.title(it)) == ["new nib", "Take 2"]
  expect starts(takes) == [[0], [2500]]
  expect not takes.remove(1, touching([0])) and starts(takes) == [[0], []]
  expect takes.remove(0, touching([0])) and takes == Takes()
}

test "a removal changes nothing that's found or advised for another take" {
  drawn = [hooked(), broken(), blobbed(percent: 80), blobbed(percent: 80), noisy(1)]
  (before, number) = (takes_of([drawn, drawn, drawn]), each(0..3))
  after = without(before, number, [0, 2, 5])
  for other in 0..3 {
    if other == number { continue }
    (was, own) = (before.all[other].analysis, after.all[other].analysis)
    expect findings_in(own.recording) == findings_in(was.recording)
    expect findings_in(own.recording).size == 4
    expect device_outcomes(own, :pen) == device_outcomes(was, :pen)
    expect diagnosis_of(own, findings_in(own.recording), :pen)
      == diagnosis_of(was, findings_in(was.recording), :pen)
  }
}

// A stroke of a generated sheet. They all start from the same side, so no two make a dropout.
data Planned { rest_ms: u8, length: u8, device: Device, starts_take: Bool, is_selected: Bool }

data Placed { take_number: Int, device: Device, samples: List<Sample>, is_selected: Bool }

fn placed(plan: [Planned]) -> List<Placed> {
  var all = List<Placed>(), ms = 0, take_number = 0
  for i, it in plan {
    if it.starts_take and i > 0 and take_number < 11 { take_number += 1 }
    ms += it.rest_ms
    samples = line(ms, (0, i), (2, 0), 3 + it.length % 4, percent: i % 100)
    ms = samples[samples.size - 1].time / millisecond
    all.push(Placed { take_number, device: it.device, samples, is_selected: it.is_selected })
  }

  all
}

// It has a take for each number up to `newest` that has strokes, and always for `newest`.
fn sheet_of(all: [Placed], newest: Int) -> Takes {
  var own = List<List<Stroke>>(), numbers = List<Int>()
  for number in 0..=newest {
    strokes = all.filter(it => it.take_number == number)
    if strokes.is_empty() and number < newest { continue }
    own.push(strokes.map(it => stroke_of(it.samples, device: it.device)))
    numbers.push(number)
  }

  var takes = with_takes(own)
  for i, number in numbers { takes.rename(i, "try {number}") }
  takes
}

// The rules' words, for one stroke at a time, from the last.
fn slowly_without(take all: List<Placed>, number: Int) -> List<Placed> {
  while all.find_last_where(it => it.take_number == number and it.is_selected) is some(position) {
    gone = all.remove(position)
    next = all.get(position) else continue
    var start = gone.samples[0].time
    if position > 0 and all[position - 1].take_number == next.take_number {
      end = all[position - 1].samples.last()?.time else panic("a stroke has samples")
      start = max(start, min(next.samples[0].time, end + 81 * millisecond))
    }

    lead = next.samples[0].time - start
    for edit later in all[position..] {
      for edit sample in later.samples { sample.time -= lead }
    }
  }

  all
}

test "removing strokes together is the same as removing them one by one" (
  plan: List<Planned>,
  which: u8,
  ends_empty: Bool,
) {
  all = placed(plan)
  newest = all.last().map(it => min(it.take_number + Int(ends_empty), 11)) else 0
  number = Int(which) % (newest + 1)
  own = all.filter(it => it.take_number == number)
  selected = List.filled_by(own.size, i => i).filter(i => own[i].is_selected)
  expect without(sheet_of(all, newest), number, selected)
    == sheet_of(slowly_without(all, number), newest)
}

// It goes 40 px in 100 ms.
fn long_dash(ms: Int, x: Int, y: Int = 0) -> Stroke { dash(ms, from: (x, y), count: 21) }

fn dropout_count(takes: Takes) -> Int { dropouts(takes.all[0].analysis.recording).size }

test "closing up makes no dropout of a break that was long" {
  takes = with_takes([
    [long_dash(0, 0), long_dash(130, 0, y: 300), long_dash(700, 50)],
    [long_dash(1300, 0)],
  ])
  after = without(takes, 0, [1])
  expect dropout_count(takes) == 0 and dropout_count(after) == 0
  expect starts(after) == [[0, 181], [781]]
}

test "a break stays 81 ms long wherever the next line goes, but not between takes" {
  (first, smear) = (long_dash(0, 0), long_dash(130, 0, y: 300))
  hatching = with_takes([[first, smear, long_dash(700, 0, y: 10)]])
  expect starts(without(hatching, 0, [1])) == [[0, 181]]
  other_take = with_takes([[first, smear], [long_dash(700, 50)]])
  expect starts(without(other_take, 0, [1])) == [[0], [130]]
}

test "a break that was brief keeps its length and is still a dropout, once the speck in it has gone" {
  speck = stroke_of(line(130, (45, 0), (0, 0), 1))
  for (ms, start, count) in [(180, 180, 1), (181, 181, 0), (200, 181, 0)] {
    after = without(with_takes([[long_dash(0, 0), speck, long_dash(ms, 50)]]), 0, [1])
    expect starts(after) == [[0, start]] and dropout_count(after) == count
  }
}

// A piece of one long level line, or a stray beside it. Its first samples may have no pressure. It
// goes in one of four removals, or stays.
data Dash { rest_ms: u8, length: u8, faded: u8, is_stray: Bool, turn: u8 }

test "the ink on the two sides of a dropout was drawn within 80 ms, however much is removed" (
  dashes: List<Dash>,
) {
  var kept = List<(Stroke, u8)>(), ms = 0
  for i, it in dashes.first_items(40) {
    ms += it.rest_ms % 100
    var samples = line(ms, (20 * i, if it.is_stray { 300 } else { 0 }), (2, 0), 1 + it.length % 9)
    for j, edit sample in samples {
      sample.pressure = if j < it.faded % 3 { 0 } else { 3_000 + j }
    }

    ms = samples[samples.size - 1].time / millisecond
    kept.push((stroke_of(samples), it.turn % 8))
  }

  var takes = with_takes([kept.map(it => it.0)])
  for turn in 0..4 {
    takes = without(takes, 0, List.filled_by(kept.size, i => i).filter(i => kept[i].1 == turn))
    kept.retain(it => it.1 != turn)
    after = takes.joined()
    expect after.strokes.map(it => it.from_zero()) == kept.map(it => it.0.from_zero())
    expect dropouts(after).all(gap => {
      (last, next) = (kept[gap.last.stroke].0, kept[gap.next.stroke].0)
      next.samples[gap.next.sample].time - last.samples[gap.last.sample].time <= 80 * millisecond
    })
  }
}
