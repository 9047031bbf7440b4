import test_tabs { BrowserTab, css }
import ../page_helpers { open_with }
import ../rules/helpers { drawn_at, long_line }

with test_tabs

fn advice(tab: BrowserTab) -> List<Text> { tab.texts(css(".advice p")) }

test "a finger's shaky line gets its own advice, however many steady ones the pen draws" {
  for count in [9, 3] {
    by_pen = List.filled_by(count, i => {
      drawn_at(6000 * (i + 1), long_line(y: 100.0 + 40.0 * F64(i)), :pen)
    })

    tab = open_with([drawn_at(0, long_line(shake: 0.5, y: 50.0), :touch)] + by_pen)
    expect advice(tab) == [
      "With the pen: No smoothing is needed. These lines are already steady.",
      "With the touch screen: 80 ms of smoothing steadies these lines, and adds 37 ms of lag.",
    ]

    tab.click(css("[role=tab]", text: "Smoothing"))
    expect tab.texts(css(".smoothing dd")) == ["Off", "0.41 px", "0 ms", "0 px"]
    tab.click("Preview")
    expect tab.is_visible("80 ms preview") and tab.count(css("#previewed > g")) == count + 1
  }
}
