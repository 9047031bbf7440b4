import ./cases { always_full, blobbed, broken, dash, hooked, noisy, plain }
import ./diagnosis { diagnosis_of }
import ./findings { findings_in }
import ./helpers { Drawn, repeated, takes_of, with_takes }
import ./outcomes { device_outcomes }
import ./recording { Device }

test "a new take has to wait for ink, and there are twelve at most" {
  var takes = Takes()
  for number in 0..12 {
    expect not takes.start_new() and takes.title(number) == "Take {number + 1}"
    expect takes.add(dash(100 * number))
    expect takes.start_new() == (number < 11)
  }

  expect takes.all.size == 12 and takes.joined().strokes.size == 12
}

test "a new take's first stroke can't come before the last take's end" {
  var takes = Takes()
  expect takes.add(dash(100)) and takes.start_new()
  expect not takes.add(dash(109)) and takes.add(dash(110))
}

test "a name has up to 40 characters, and a blank one is the default" {
  for letter in ["a", "é", "e\u{301}", "👍🏽"] {
    expect name_from(" {letter.repeat(40)} ") == letter.repeat(40)
    expect name_from(letter.repeat(41)) is none
  }

  var takes = Takes()
  for (typed, title) in [("new nib", "new nib"), (" \u{a0}\u{3000}", "Take 1")] {
    takes.rename(0, name_from(typed) else panic("it's short enough"))
    expect takes.title(0) == title
  }
}

fn finding_counts(takes: Takes) -> List<Int> {
  takes.all.map(one => findings_in(one.analysis.recording).size)
}

test "each take has its own pressure and its own ceiling, and no dropout joins two" {
  expect finding_counts(takes_of([repeated(10, blobbed()), repeated(10, always_full())])) == [10, 0]
  expect finding_counts(takes_of([repeated(5, blobbed(percent: 80)), [blobbed(percent: 90)]]))
    == [5, 0]
  expect finding_counts(with_takes([broken()])) == [1]
  expect finding_counts(with_takes([broken()[..1].list(), broken()[1..].list()])) == [0, 0]
}

type Try = plain | shaky | noisy | hooked | broken | blobbed | flat | always_full | by_mouse

fn Try.drawn(self) -> Drawn {
  match self {
    :plain => plain()
    :shaky => plain(shake: 1.0)
    :noisy => noisy(1)
    :hooked => hooked()
    :broken => broken()
    :blobbed => blobbed()
    :flat => blobbed(percent: 80)
    :always_full => always_full()
    :by_mouse => plain(device: :mouse)
  }
}

test "a take is judged and advised as it would be alone, whatever comes before or after it" {
  (first, later) = (each(Try.all), each(Try.all))
  drawn = [first, later].map(it => repeated(2, it.drawn()))
  for number, one in takes_of(drawn).all {
    (own, alone) = (one.analysis, takes_of(drawn[number..number + 1]).all[0].analysis)
    expect findings_in(own.recording) == findings_in(alone.recording)
    for device in Device.all {
      expect device_outcomes(own, device) == device_outcomes(alone, device)
      expect diagnosis_of(own, findings_in(own.recording), device)
        == diagnosis_of(alone, findings_in(alone.recording), device)
    }
  }
}

test "a take begins halfway through the rest before it, and an empty one where it soon would" {
  var takes = with_takes([[dash(100)], [dash(210)], [dash(220)]])
  expect takes.start_new()
  times = [-1, 159_999, 160_000, 219_999, 220_000, 529_999, 530_000]
  expect times.map(time => takes.at_time(time)) == [0, 0, 1, 1, 2, 2, 3]
}
