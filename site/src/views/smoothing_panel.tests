import math { tau }
import test_tabs { css }
import ../page_helpers { advice, open_with }
import ../rules/cases { long_line }
import ../rules/helpers { drawn_at, sample, traced }
import ../rules/recording { Device, Sample }

with test_tabs

test "a finger's shaky line gets its own advice, however many steady ones the pen draws" {
  for count in [9, 3] {
    by_pen = List.filled_by(count, i => {
      drawn_at(6000 * (i + 1), long_line(y: 100.0 + 40.0 * F64(i)), :pen)
    })

    tab = open_with([drawn_at(0, long_line(shake: 0.5, y: 50.0), :touch)] + by_pen)
    expect advice(tab) == [
      "With the pen: No smoothing is needed. These lines are already steady.",
      "With the touch screen: 80 ms of smoothing steadies these lines, and adds 37 ms of lag.",
    ]

    tab.click(css("[role=tab]", text: "Smoothing"))
    expect tab.texts(css(".smoothing dd")) == ["Off", "0.41 px", "0 ms", "0 px"]
    tab.click("Preview")
    expect tab.is_visible("80 ms preview") and tab.count(css("#previewed > g")) == count + 1
  }
}

// They need no smoothing, 80 ms and 100 ms, and their rates give them different lags.
fn lines() -> List<List<Sample>> {
  [(0.0, 200), (0.5, 60), (0.8, 125)].map(((pixels, rate)) => {
    traced(2000, t => (100.0 + 100.0 * t, 200.0 + pixels * (8.0 * tau * t).sin()), per_second: rate)
  })
}

test "each device gets the advice that it would get alone, whatever drew beside it" {
  set_time_limit(120s)
  drawn = lines()
  alone = drawn.map(samples => advice(open_with([drawn_at(0, samples, :pen)]))[0])
  expect Set.of(alone).size == 3
  for first in 0..3 {
    for later in 0..3 {
      (one, other) = (Device.all[first], Device.all[(first + 1) % 3])
      tab = open_with([drawn_at(0, drawn[first], one), drawn_at(3000, drawn[later], other)])
      expect advice(tab).sorted()
        == [
          "With the {one.label}: {alone[first]}",
          "With the {other.label}: {alone[later]}",
        ].sorted()
      tab.close()
    }
  }
}

test "a device with nothing to judge gets no advice" {
  dot = [sample(0, 5, 5)]
  expect advice(open_with([drawn_at(0, dot, :pen), drawn_at(1000, lines()[0], :mouse)]))
    == ["With the mouse: No smoothing is needed. These lines are already steady."]
  expect advice(open_with([drawn_at(0, dot, :pen), drawn_at(1000, dot, :mouse)]))
    == ["Draw a long, slow line to see what smoothing it needs."]
}
