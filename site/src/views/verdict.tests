import test_tabs { BrowserTab, css, open_tab, role }
import ../page_helpers { badges, open_file, open_with }
import ../rules/cases { blobbed, broken, dot, hooked, long_line, plain }
import ../rules/helpers {
  Drawn, drawn_at, drawn_by, laid_out, pressed, recording_of, repeated, stroke_of, traced,
  write_recording,
}
import ../rules/recording { Sample, Stroke, millisecond }

with test_tabs

// Its samples at 1000, 1020 and 1040 ms are at positions 200, 204 and 208.
fn sputtered_line() -> List<Sample> { traced(2000, t => (100.0 + 250.0 * t, 250.0)) }

fn line_and_speck() -> List<Stroke> {
  [stroke_of(sputtered_line()[..201]), stroke_of(sputtered_line()[204..205])]
}

test "a pen that skips twice running has two dropouts" {
  tab = open_with(line_and_speck() + [stroke_of(sputtered_line()[208..])])
  expect badges(tab) == ["Nothing found", "Likely cause"]
  tab.click("Findings (2)")
  expect tab.texts(css("tbody tr"))
    == ["Dropout 1.00 s 5 px gap in 20 ms", "Dropout 1.02 s 5 px gap in 20 ms"]
}

test "so has one whose pressure falls to nothing twice running" {
  var samples = sputtered_line()
  for i in [201, 202, 203, 205, 206, 207] { samples[i].pressure = 0 }
  tab = open_with([stroke_of(samples)])
  expect tab.texts(css(".pen strong")) == ["2 dropouts."]
  tab.click("Findings (2)")
  expect tab.texts(css("tbody tr"))
    == ["Dropout 1.00 s No pressure for 20 ms", "Dropout 1.02 s No pressure for 20 ms"]
}

test "a speck with no line after it, or with one that turns back, makes no dropout" {
  back = traced(1000, t => (360.0 - 250.0 * t, 250.0))
    .map(it => Sample { ..it, time: it.time + 1040 * millisecond })
  expect open_with(line_and_speck()).is_visible("Findings (0)")
  expect open_with(line_and_speck() + [stroke_of(back)]).is_visible("Findings (0)")
}

fn stairs() -> List<Sample> { traced(5000, t => ((100.0 * t).round(), (10.0 * t).round())) }

// The headings of the cards that say "Likely cause".
fn likely_causes(tab: BrowserTab) -> List<Text> {
  tab.texts(css(".verdict h3"))
    .filter_map(it => it.strip_suffix("Likely cause").map(name => Text(name.trim())))
}

test "a mouse's steps aren't blamed on the sound pen that drew beside it" {
  tab = open_with([stroke_of(sputtered_line()), drawn_at(3000, stairs(), :mouse)])
  expect likely_causes(tab) == ["Your mouse"]
}

test "whichever two devices share a sheet, only the faulty one is blamed" {
  set_time_limit(120s)
  tab = open_tab("/")
  line = sputtered_line()[..60]
  faults: List<List<[Sample]>> = [[stairs()[..200]], [line[..30], line[33..]]]
  for faulty in Device.all {
    for sound in Device.all.filter(it => it != faulty) {
      for number, parts in faults {
        var strokes = parts.map(it => drawn_at(1000, it, faulty))
        strokes.insert(0, drawn_at(0, line, sound))
        name = "{faulty.name} {sound.name} {number}.json"
        open_file(tab, name, write_recording(recording_of(strokes)))
        expect tab.is_visible(name) and likely_causes(tab) == ["Your {faulty.label}"]
      }
    }
  }
}

test "one hooked line in sixty comes now and then, and is still listed and marked" {
  set_time_limit(120s)
  tab = open_with(laid_out([hooked()] + repeated(59, plain())))
  expect badges(tab) == ["Now and then", "Nothing found"]
  expect tab.texts(css(".hand p"))
    == ["1 hooked ending. In 1 of 60 lines. Lift the tip before you move on."]
  expect tab.is_visible("Findings (1)")
  expect tab.count(css(".ring.hook")) == 1 and tab.count(css(".flag.hook")) == 1
}

test "so does one in twelve, but not one in eleven, nor one beside a tremor" {
  set_time_limit(120s)
  (count, shake, badge) =
    each((12, 0.0, "Now and then"), (11, 0.0, "Likely cause"), (60, 1.0, "Likely cause"))
  tab = open_with(laid_out([hooked(shake: shake)] + repeated(count - 1, plain(shake: shake))))
  expect badges(tab)[0] == badge and tab.has_text(css(".hand"), "In 1 of {count} lines.")
}

test "a card counts only that device's lines, and only those with its own kind of dropout" {
  faint = [stroke_of(pressed(0, [9, 10, 11, 0, 11, 10, 9, 0, 9, 10, 11]))]
  by_pen = [broken(), broken(), blobbed(), faint] + repeated(8, plain())
  tab = open_with(laid_out(by_pen + repeated(12, plain(device: :mouse))))
  expect tab.texts(css(".verdict .badge"))
    == ["Nothing found", "Likely cause", "Nothing found", "Now and then"]
  expect tab.texts(css(".pen p"))[0].starts_with("2 dropouts. In 2 of 12 lines.")
  expect tab.texts(css(".settings p")) == [
    "With the pen: 2 dropouts at a light touch. In 1 of 12 lines. Lower the driver's click threshold.",
    "With the pen: Pressure hit its ceiling once. In 1 of 12 lines. That makes blobs. Choose a firmer pressure curve, or press less.",
  ]
}

test "a lone dot clears neither the hand nor the pen, and leaves no wobble to show" {
  tab = open_with(dot())
  expect tab.texts(css(".hand p")) == ["No hooks. Draw a long, slow line to test for tremor."]
  expect tab.texts(css(".pen p")) == ["Nothing so far. Draw a long, slow line to test for jitter."]
  tab.click(role(:tab, "Smoothing"))
  expect tab.texts(css(".smoothing dd"))[1] == "–"
}

test "a ceiling below full pressure is given with its level" {
  var samples = traced(2000, t => (100.0 + 100.0 * t, 250.0))
  for i in 100..=300 { samples[i].pressure = 7_000 }
  expect open_with(laid_out(repeated(2, [stroke_of(samples)]))).texts(css(".settings p")) == [
    "Pressure stuck at 70% 2 times. In 2 of 2 lines. It never went higher, so check the top of the pressure curve.",
  ]
}

test "a mouse's hook and a finger's dropout each get advice for that device" {
  samples = plain()[0].samples
  lifted: Drawn = [stroke_of(samples[..199]), stroke_of(samples[204..])]
  tab = open_with(laid_out(drawn_by(:mouse, [hooked()]) + drawn_by(:touch, [lifted])))
  expect tab.texts(css(".hand p"))
    == ["With the mouse: 1 hooked ending. In 1 of 1 line. Let go of the button before you move on."]
  expect tab.texts(css(".pen p"))[1]
    == "1 dropout. In 1 of 1 line. Clean the screen, or unplug its charger."
}

test "a finger's jitter is its own, and may hide a tremor just in its lines" {
  tab = open_with([drawn_at(0, long_line(), :pen), drawn_at(5500, long_line(noise: 2.0), :touch)])
  expect tab.texts(css(".hand p")) == [
    "With the touch screen: The jitter may hide a tremor, as the two can't be told apart in these lines.",
  ]
  [of_pen, of_finger] = tab.texts(css(".pen p")) else panic("each device's card has one line")
  expect of_pen == "No jitter to speak of, and it keeps contact."
  expect of_finger.starts_with("Jitter of ")
    and of_finger.ends_with(" px. A finger's position is rough, so a little is normal.")
}
