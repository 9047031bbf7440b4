import math { tau }
import test_tabs { BrowserTab, css }
import ../page_helpers { click_paper, cross, draw, open_sheet, open_with, saved_strokes }
import ../rules/helpers { along, sample, stroke_of }

with test_tabs

fn smooth_over(tab: BrowserTab, ms: Int) {
  tab.click(css("[role=tab]", text: "Smoothing"))
  tab.click("Smooth over {ms} ms")
}

// An average over 100 ms takes 20 samples, which are 47.5 ms old on average. The first 19 of each
// stroke have fewer, which brings the mean down to 42.8 ms. At 800 px/s, 47.5 ms is 38 px.
test "the figures give the setting's lag and trail" {
  tab = open_with(cross())
  smooth_over(tab, 100)
  expect tab.texts(css(".smoothing dd")) == ["100 ms", "0.00 px", "43 ms", "38 px"]
  expect (tab.attribute(css("#previewed > g:last-child path"), "d") else "").ends_with(
    "L30000 28100"
  )
  tab.click("Turn off the preview")
  expect tab.texts(css(".smoothing dd")) == ["Off", "0.00 px", "0 ms", "0 px"]
  expect tab.count(css("#previewed path")) == 0
}

test "no setting changes the samples, the recorded ink or the findings" {
  tab = open_with(cross())
  before = tab.attribute(css("#ink > g:last-child path"), "d")
  smooth_over(tab, 10)
  for level in 1..windows_ms.size {
    tab.type(css("input[type=range]"), "{level}")
    expect tab.is_visible("{windows_ms[level]} ms preview") and tab.is_visible("Findings (0)")
    expect tab.attribute(css("#ink > g:last-child path"), "d") == before
  }

  expect saved_strokes(tab) == cross()
}

test "what's drawn with the preview on is recorded unsmoothed" {
  tab = open_sheet()
  draw(tab, [(100, 100), (200, 100)])
  smooth_over(tab, 200)
  draw(tab, [(100, 300), (500, 300), (900, 300)])
  expect saved_strokes(tab)[1].samples.map(sample => (sample.at.x + 50) / 100)
    == [100, 500, 900, 900]
}

test "previewed ink leads to the sample that it stands for, and so does the ink behind it" {
  tab = open_with(cross())
  smooth_over(tab, 100)
  click_paper(tab, 202, 200)
  expect tab.texts(css(".position")) == ["Stroke 1, sample 36, at 0.175 s"]
  expect tab.attribute(css(".paper .tether"), "d") == "M24000 20000L20200 20000"
  click_paper(tab, 468, 200)
  expect tab.texts(css(".position")) == ["Stroke 1, sample 93, at 0.460 s"]
}

test "the advice names the lightest setting that's enough, and previews it" {
  shaky = along(t => (100.0 + 100.0 * t, 200.0 + 0.8 * (8.0 * tau * t).sin()))
  tab = open_with([stroke_of(shaky)])
  expect tab.texts(css(".advice p"))
    == ["100 ms of smoothing steadies these lines, and adds 46 ms of lag."]
  tab.click("Preview")
  expect tab.is_visible("100 ms preview") and tab.count(css(".smoothed")) == 1
  smooth_over(tab, 100)
  expect tab.texts(css(".enough")) == ["100", "130", "160", "200"]
}

test "there's no advice until there's a line to judge" {
  expect open_with([stroke_of([sample(0, 5, 5)])]).texts(css(".advice p"))
    == ["Draw a long, slow line to see what smoothing it needs."]
  expect open_with(cross()).texts(css(".advice p"))
    == ["No smoothing is needed. These lines are already steady."]
}
