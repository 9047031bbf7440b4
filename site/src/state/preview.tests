import test_tabs { BrowserTab, css, wait }
import ../page_helpers {
  click_paper, drag_on_paper, draw, number_in, open_sheet, open_with, point_on_paper, saved_strokes,
}
import ../rules/cases { cross, shaky }
import ../rules/helpers { on_circle, sample, stroke_of, traced }
import ../rules/statistics { largest }

with test_tabs

fn smooth_over(tab: BrowserTab, ms: Int) {
  tab.click(css("[role=tab]", text: "Smoothing"))
  tab.click("Smooth over {ms} ms")
}

// An average over 100 ms takes 20 samples, which are 47.5 ms old on average. The first 19 of each
// stroke have fewer, which brings the mean down to 42.8 ms. At 800 px/s, 47.5 ms is 38 px.
test "the figures give the setting's lag and trail" {
  tab = open_with(cross())
  smooth_over(tab, 100)
  expect tab.texts(css(".smoothing dd")) == ["100 ms", "0.00 px", "43 ms", "38 px"]
  expect (tab.attribute(css("#previewed > g:last-child path"), "d") else "").ends_with(
    "L30000 28100"
  )
  tab.click("Turn off the preview")
  expect tab.texts(css(".smoothing dd")) == ["Off", "0.00 px", "0 ms", "0 px"]
  expect tab.count(css("#previewed path")) == 0
}

test "no setting changes the samples, the recorded ink or the findings" {
  tab = open_with(cross())
  before = tab.attribute(css("#ink > g:last-child path"), "d")
  smooth_over(tab, 10)
  for level in 1..windows_ms.size {
    tab.type(css("input[type=range]"), "{level}")
    expect tab.is_visible("{windows_ms[level]} ms preview") and tab.is_visible("Findings (0)")
    expect tab.attribute(css("#ink > g:last-child path"), "d") == before
  }

  expect saved_strokes(tab) == cross()
}

test "what's drawn with the preview on is recorded unsmoothed" {
  tab = open_sheet()
  draw(tab, [(100, 100), (200, 100)])
  smooth_over(tab, 200)
  draw(tab, [(100, 300), (500, 300), (900, 300)])
  expect saved_strokes(tab)[1].samples.map(sample => (sample.at.x + 50) / 100)
    == [100, 500, 900, 900]
}

test "previewed ink leads to the sample that it stands for, and so does the ink behind it" {
  tab = open_with(cross())
  smooth_over(tab, 100)
  click_paper(tab, 202, 200)
  expect tab.texts(css(".position")) == ["Stroke 1, sample 36, at 0.175 s"]
  expect tab.attribute(css(".paper .tether"), "d") == "M24000 20000L20200 20000"
  click_paper(tab, 468, 200)
  expect tab.texts(css(".position")) == ["Stroke 1, sample 93, at 0.460 s"]
}

test "the advice names the lightest setting that's enough, and previews it" {
  tab = open_with(shaky())
  expect tab.texts(css(".advice p"))
    == ["100 ms of smoothing steadies these lines, and adds 46 ms of lag."]
  tab.click("Preview")
  expect tab.is_visible("100 ms preview") and tab.count(css(".smoothed")) == 1
  smooth_over(tab, 100)
  expect tab.texts(css(".enough")) == ["100", "130", "160", "200"]
}

test "there's no advice until there's a line to judge" {
  expect open_with([stroke_of([sample(0, 5, 5)])]).texts(css(".advice p"))
    == ["Draw a long, slow line to see what smoothing it needs."]
  expect open_with(cross()).texts(css(".advice p"))
    == ["No smoothing is needed. These lines are already steady."]
}

// How far a trace gets from the middle of a lane that's ±1 px, away from the stroke's ends.
fn peak(tab: BrowserTab, trace: Str) -> F64 {
  points = (tab.attribute(css(trace), "d") else "").split('L').list()
  heights = points[100..300].filter_map(point => point.cut(' ').1?.to_float())
  largest(heights.map(height => (height - 50.0).abs() / 50.0))
}

// Of a wave at 8 Hz, an average over 80 ms leaves 45%, and one over 100 ms leaves 23%.
test "the wobble lane, the chart and the figure all show how much shaking is left" {
  tab = open_with(shaky())
  smooth_over(tab, 100)
  expect peak(tab, ".lane.wobble .take > .trace .line").is_near(0.97, 0.04)
  expect peak(tab, ".smoothed .line").is_near(0.23 * 0.97, 0.02)
  expect number_in(tab, css(".smoothing dl > :nth-child(2) dd")).is_near(0.23 * 0.68, 0.02)
  bars = tab.bounding_boxes(css(".bars .bar")).map(bar => bar.height)
  expect (bars[6] / bars[0]).is_near(0.45, 0.03) and (bars[7] / bars[0]).is_near(0.23, 0.03)
}

// The preview is 38 px behind, so its ink at 258 px stands for the sample at 296 px, and at 274 px
// for the one at 312 px.
test "a box round previewed ink selects the samples that it stands for, and those behind it" {
  tab = open_with(cross())
  smooth_over(tab, 100)
  drag_on_paper(tab, (261, 250), (271, 150))
  expect tab.attribute(css(".samples"), "d")
    == [260, 264, 268, 272, 296, 300, 304, 308, 312].map(x => "M{x}00 20000h0").join("")
}

test "the preview trails the pointer while a stroke is still being drawn" {
  tab = open_sheet()
  draw(tab, [(100, 100), (200, 100)])
  smooth_over(tab, 200)
  point_on_paper(tab, 100, 300)
  tab.pointer_down()
  wait(20ms)
  point_on_paper(tab, 500, 300)
  widths = tab.bounding_boxes(css(".wet")).map(ink => ink.width)
  expect (widths[1] / widths[0]).is_near(0.5, 0.02)
}

test "an arc with a few late stamps stays smooth at every setting" {
  var samples = traced(800, t => on_circle(120.0, 0.75 * t / 0.8))
  for i in 1..samples.size by 3 { samples[i].time += 100 }
  tab = open_with([stroke_of(samples)])
  tab.click(css("[role=tab]", text: "Smoothing"))
  for level in 0..windows_ms.size {
    tab.type(css("input[type=range]"), "{level}")
    expect number_in(tab, css(".smoothing dl > :nth-child(2) dd")) <= 0.05
  }

  expect tab.is_visible("200 ms preview")
  expect number_in(tab, css(".smoothing dl > :nth-child(3) dd")).is_near(86.0, 3.0)
  expect saved_strokes(tab) == [stroke_of(samples)]
}
