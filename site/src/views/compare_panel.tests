import test_tabs { BrowserTab, css, open_tab, role }
import ../page_helpers {
  advice, advised, draw, open_file, open_sheet, open_takes, open_with, pick, picked, rename_take,
  rows, verdicts,
}
import ../rules/cases {
  always_full, blobbed, broken, cross, dot, hooked, level_lines, noisy, plain, sloped,
}
import ../rules/helpers { Drawn, in_steps, repeated, takes_of, wave, with_noise }
import ../rules/session_file { write_takes }

with test_tabs

fn compare(tries: [List<Drawn>]) -> BrowserTab {
  tab = open_takes(takes_of(tries))
  tab.click(role(:tab, "Compare"))
  tab
}

fn doubts(tab: BrowserTab) -> List<Text> { tab.texts(css(".doubt")) }

test "ceilings that have gone are better, worse the other way round, and unchanged in one take" {
  tab = compare([repeated(10, blobbed()), repeated(10, plain())])
  expect rows(tab) == [
    "Tremor 0.00 px 0.00 px No clear change",
    "Jitter 0.00 px 0.00 px No clear change",
    "Hooks 0 of 10 0 of 10 No clear change",
    "Dropouts 0 of 10 0 of 10 No clear change",
    "Ceilings 10 of 10 0 of 10 Better",
  ]

  pick(tab, "After", "Take 1")
  expect rows(tab)[4] == "Ceilings 0 of 10 10 of 10 Worse"
  pick(tab, "Before", "Take 1")
  expect verdicts(tab) == List.filled(5, Text("No clear change"))
}

test "dropouts go by lines, and not by strokes" {
  tab = compare([repeated(10, plain()), repeated(10, broken())])
  expect tab.count(css("#ink > g")) == 20 and rows(tab)[3] == "Dropouts 0 of 10 10 of 10 Worse"
}

test "what wasn't measured can't be told" {
  dots = compare([repeated(10, hooked()), repeated(10, dot())])
  expect verdicts(dots) == List.filled(5, Text("Can't tell")) and doubts(dots).is_empty()
  expect rows(dots)[0] == "Tremor 0.00 px Not measured Can't tell"
  expect rows(dots)[2] == "Hooks 10 of 10 0 of 0 Can't tell"
  expect advised(dots) == ["None needed, so no lag", "Nothing to measure"]
  stuck = compare([repeated(10, blobbed()), repeated(10, always_full())])
  expect rows(stuck)[4] == "Ceilings 10 of 10 No pressure Can't tell"
}

test "a shaky take keeps its figures and its advice, whatever take it's compared with" {
  set_time_limit(120s)
  tab = compare([
    repeated(3, plain(shake: 1.0)),
    repeated(9, plain()),
    repeated(3, plain(shake: 0.5)),
    repeated(3, plain(shake: 0.9)),
    [1, 2, 3].map(noisy),
    repeated(3, plain(shake: 1.0)) + repeated(3, plain(device: :mouse)),
  ])

  expect picked(tab) == ["Take 5", "Take 6, pen"]
  pick(tab, "Before", "Take 1")
  pick(tab, "After", "Take 2")
  expect advised(tab) == ["100 ms, with 46 ms of lag", "None needed, so no lag"]
  for (title, row) in [
    ("Take 2", "Tremor 0.82 px 0.00 px Better"),
    ("Take 3", "Tremor 0.82 px 0.41 px Better"),
    ("Take 4", "Tremor 0.82 px 0.74 px No clear change"),
    ("Take 6, pen", "Tremor 0.82 px 0.82 px No clear change"),
    ("Take 5", "Tremor 0.82 px May be hidden Can't tell"),
  ] {
    pick(tab, "After", title)
    expect rows(tab)[0] == row and advised(tab)[0] == "100 ms, with 46 ms of lag"
  }

  expect verdicts(tab)[..3] == ["Can't tell", "Worse", "Can't tell"] and doubts(tab).is_empty()
}

test "a shake that no setting steadies is worse than a steady line, and gets no setting" {
  set_time_limit(120s)
  shaken = level_lines(4000, t => wave(3.5, 6.0, t) + wave(3.5, 9.0, t), count: 1, speed: 200.0)
  tab = open_takes(takes_of([level_lines(5000, _ => 0.0, count: 1), shaken]))
  expect advice(tab) == ["No setting here steadies these lines. Even the best leaves some wobble."]
  expect rows(tab)[0] == "Tremor 0.00 px 2.65 px Worse"
  expect advised(tab) == ["None needed, so no lag", "No setting is enough"]
}

test "a tremor that jitter may hide keeps its figures, and a sentence names the jittery take" {
  lines = repeated(3, sloped(shake: 0.4))
  tab = compare([in_steps(lines), lines])
  expect rows(tab)[..2] == ["Tremor 0.00 px 0.32 px Can't tell", "Jitter 0.34 px 0.00 px Better"]
  expect doubts(tab) == ["The jitter in “Take 1” may hide a tremor."]
  pick(tab, "Before", "Take 2")
  expect rows(tab)[..2] == ["Tremor 0.32 px 0.00 px Can't tell", "Jitter 0.00 px 0.34 px Worse"]
  expect doubts(tab) == ["The jitter in “Take 1” may hide a tremor."]
  pick(tab, "After", "Take 2")
  expect doubts(tab).is_empty()
}

test "hooks that jitter may hide keep their counts, and each row in doubt has its own sentence" {
  (steady, shaky) = (repeated(10, hooked(pixels: 5)), repeated(10, hooked(shake: 0.3, pixels: 5)))
  tab = compare([with_noise(steady, 0.5), steady])
  expect verdicts(tab)[1] == "Better" and rows(tab)[2] == "Hooks 0 of 10 10 of 10 Can't tell"
  expect doubts(tab) == ["The jitter in “Take 1” may hide hooks."]
  both = compare([shaky, with_noise(shaky, 0.5)])
  expect verdicts(both)[..3] == ["Can't tell", "Worse", "Can't tell"]
  expect doubts(both)
    == ["The jitter in “Take 2” may hide a tremor.", "The jitter in “Take 2” may hide hooks."]
}

test "jitter that steps made keeps its figures, and a sentence shows only while it's in doubt" {
  set_time_limit(120s)
  lines = repeated(3, sloped())
  tab = compare([
    in_steps(repeated(3, sloped(shake: 1.0))),
    in_steps(with_noise(lines, 1.5)),
    lines,
    in_steps(lines),
  ])

  expect rows(tab)[1] == "Jitter 0.00 px 0.23 px Worse" and doubts(tab).is_empty()
  pick(tab, "Before", "Take 2")
  expect rows(tab)[1] == "Jitter 1.08 px 0.23 px Better" and doubts(tab).is_empty()
  pick(tab, "Before", "Take 1")
  expect rows(tab)[..2] == ["Tremor 0.76 px 0.00 px Better", "Jitter 0.12 px 0.23 px Can't tell"]
  expect doubts(tab)
    == ["Both sides move in whole steps, so their jitter may differ just from how you drew."]
}

test "a real change in the hand gets no sentence" {
  tab = compare([with_noise(repeated(3, plain()), 0.5), repeated(3, plain(shake: 2.0))])
  expect verdicts(tab)[..2] == ["Worse", "Better"] and doubts(tab).is_empty()
}

test "a sentence names its side as the menu does, and follows a new name" {
  lines = repeated(3, sloped(shake: 0.4))
  tab = compare([lines, in_steps(lines) + [plain(device: :mouse)]])
  rename_take(tab, "Mouse mode")
  expect doubts(tab) == ["The jitter in “Mouse mode, pen” may hide a tremor."]
}

test "a take that two devices drew is offered for each" {
  shaky = repeated(3, plain(shake: 1.0))
  tab = compare([shaky, shaky + repeated(3, plain(device: :mouse))])
  expect tab.texts(css(".sides label:last-child option"))
    == ["Take 1", "Take 2, pen", "Take 2, mouse"]
  pick(tab, "After", "Take 2, mouse")
  expect (verdicts(tab)[0], verdicts(tab)[4]) == ("Better", "Can't tell")
}

test "a file from before there were takes has nothing to compare, so the tab says how to make one" {
  tab = open_with(cross())
  tab.click(role(:tab, "Compare"))
  expect tab.has_text(role(:tabpanel), "choose New take") and rows(tab).is_empty()
}

test "in the sample, a new nib is better for dropouts and for jitter" {
  tab = open_tab("/")
  tab.click(css("#sessions"))
  tab.click("Sample: Before and after")
  tab.click(role(:tab, "Compare"))
  expect picked(tab) == ["Worn nib", "New nib"]
  expect verdicts(tab)
    == ["No clear change", "Better", "No clear change", "Better", "No clear change"]
  expect doubts(tab).is_empty()
}

test "the sides follow the last two takes with ink until they're picked, and start over in a file" {
  set_time_limit(120s)
  tab = open_sheet()
  tab.click(role(:tab, "Compare"))
  for count in 1..=4 {
    expect tab.has_text(role(:tabpanel), "choose New take") == (count < 3)
    draw(tab, [(100, 100), (500, 100)])
    tab.click("New take")
  }

  expect picked(tab) == ["Take 3", "Take 4"]
  pick(tab, "Before", "Take 1")
  tab.click(role(:tab, "Diagnosis"))
  draw(tab, [(100, 100), (500, 100)])
  tab.click(role(:tab, "Compare"))
  expect picked(tab) == ["Take 1", "Take 5"]
  pick(tab, "After", "Take 4")
  open_file(tab, "other.json", write_takes(takes_of([[dot()], [dot()], [dot()]])))
  expect picked(tab) == ["Take 2", "Take 3"]
}

test "a side that isn't picked makes way for one that is, and both can still be picked alike" {
  tab = compare([[dot()], [dot()]])
  pick(tab, "Before", "Take 2")
  expect picked(tab) == ["Take 2", "Take 1"]
  pick(tab, "After", "Take 2")
  expect picked(tab) == ["Take 2", "Take 2"]
}

test "typing a take's name to pick it doesn't start a new take" {
  tab = open_sheet()
  for key in ["t", "s"] {
    draw(tab, [(100, 100), (500, 100)])
    tab.press(key)
  }

  tab.click(role(:tab, "Compare"))
  tab.press_in(role(:field, "After"), "t")
  tab.click(css("#takes"))
  tab.press("t")
  expect tab.texts(css(".names button")) == ["Take 1", "Take 2"]
}
