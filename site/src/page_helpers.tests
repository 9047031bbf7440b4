// Steps that the page's tests share.
import test_tabs { BrowserTab, css, open_tab, wait }
import ./rules/helpers { line, recording_of, sample, stroke_of }
import ./rules/recording { Stroke }
import ./rules/session_file { write_recording }

pub fn open_file(tab: BrowserTab, name: Str, contents: Str) {
  tab.add_file(name, "application/json", contents.bytes)
  tab.drop_files(css(".paper"), [name])
  wait(100ms)
}

pub fn open_with(strokes: [Stroke]) -> BrowserTab {
  tab = open_tab("/")
  open_file(tab, "test.json", write_recording(recording_of(strokes)))
  tab
}

// Two strokes that cross at (300, 200), each with 101 samples. The first goes right at 800 px/s
// from 0 to 0.5 s, and its pressure climbs by 1% every other sample, from 20% to 70%. The second
// goes down at 400 px/s from 1 to 1.5 s, at a pressure of 40%.
pub fn cross() -> List<Stroke> {
  across = List.filled_by(101, i => sample(5 * i, 100 + 4 * i, 200, percent: 20 + i / 2))
  [stroke_of(across), stroke_of(line(1000, (300, 100), (0, 2), 101, percent: 40))]
}
