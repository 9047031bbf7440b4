// Steps that the page's tests share.
import test_tabs { BrowserTab, css, open_tab, role, wait }
import ./rules/helpers { Drawn, recording_of, takes_of, write_recording }
import ./rules/recording { Stroke }
import ./rules/session_file { read_takes, write_stroke, write_takes }
import ./rules/takes { Takes }

pub fn open_file(tab: BrowserTab, name: Str, contents: Str) {
  tab.add_file(name, "application/json", contents.bytes)
  tab.drop_files(css(".paper"), [name])
  wait(100ms)
}

pub fn open_with(strokes: [Stroke]) -> BrowserTab {
  tab = open_tab("/")
  open_file(tab, "test.json", write_recording(recording_of(strokes)))
  tab
}

pub fn open_takes(takes: Takes) -> BrowserTab {
  tab = open_tab("/")
  open_file(tab, "takes.json", write_takes(takes))
  tab
}

// Where a point of the paper, which is 1000 by 500, is in its element.
pub fn on_paper(tab: BrowserTab, x: Int, y: Int) -> (F64, F64) {
  scale = tab.bounding_box(css(".paper")).width / 1000.0
  (F64(x) * scale, F64(y) * scale)
}

pub fn point_on_paper(tab: BrowserTab, x: Int, y: Int) {
  (left, top) = on_paper(tab, x, y)
  tab.point_at(css(".paper"), left, top)
}

pub fn click_paper(tab: BrowserTab, x: Int, y: Int) {
  point_on_paper(tab, x, y)
  tab.pointer_down()
  tab.pointer_up()
}

pub fn drag_on_paper(tab: BrowserTab, from: (Int, Int), to: (Int, Int)) {
  point_on_paper(tab, from.0, from.1)
  tab.pointer_down()
  point_on_paper(tab, to.0, to.1)
  tab.pointer_up()
}

// Points at a time on a timeline that shows from 0 to `length_ms`.
pub fn point_at_time(tab: BrowserTab, ms: F64, length_ms: F64 = 2000.0) {
  tab.point_at(css(".plot"), tab.bounding_box(css(".plot")).width * ms / length_ms, 50.0)
}

pub fn drag_on_timeline(tab: BrowserTab, from_ms: F64, to_ms: F64, length_ms: F64 = 2000.0) {
  point_at_time(tab, from_ms, length_ms: length_ms)
  tab.pointer_down()
  point_at_time(tab, to_ms, length_ms: length_ms)
  tab.pointer_up()
}

pub fn highlight(tab: BrowserTab) -> Text { tab.attribute(css(".paper .highlight"), "d") else "" }

pub fn open_sheet() -> BrowserTab {
  tab = open_tab("/")
  tab.click("Draw your own")
  tab
}

// Her own sheet after a reload, with Select chosen. A test's pointer is a mouse, so this is how a
// pen's strokes get there.
pub fn open_sheet_of(takes: Takes) -> BrowserTab {
  tab = open_tab("/")
  for i, stroke in takes.joined().strokes { tab.store(:tab, "stroke-{i}", write_stroke(stroke)) }
  for number, one in takes.all {
    tab.store(:tab, "take-{takes.strokes_before(number)}", one.name)
  }

  tab.reload()
  tab.click("Select")
  tab
}

// Where some takes are opened from.
pub type Source = sheet | file

pub fn open_from(source: Source, tries: [List<Drawn>]) -> BrowserTab {
  if source == :sheet { open_sheet_of(takes_of(tries)) } else { open_takes(takes_of(tries)) }
}

// Draws with the mouse, and takes 20 ms to get from each point to the next.
pub fn draw(tab: BrowserTab, points: [(Int, Int)]) {
  for i, point in points {
    if i > 0 { wait(20ms) }
    point_on_paper(tab, point.0, point.1)
    if i == 0 { tab.pointer_down() }
  }

  tab.pointer_up()
}

// The open session, read from the file that it saves.
pub fn saved_takes(tab: BrowserTab) -> Takes {
  tab.click("Save")
  wait(2s)
  file = tab.downloads().last() else panic("Save downloads a file")
  read_takes(file.text()) else panic("a saved file can be read")
}

pub fn saved_strokes(tab: BrowserTab) -> List<Stroke> { saved_takes(tab).joined().strokes }

pub fn rename_take(tab: BrowserTab, name: Str) {
  tab.click("Rename take")
  tab.type("Name", name)
  tab.press("enter")
}

// Each take's name, and how many strokes the paper shows when it's chosen.
pub fn takes_shown(tab: BrowserTab) -> List<(Text, Int)> {
  tab.texts(css(".names button")).map(title => {
    choose_take(tab, title)
    (title, tab.count(css("#ink > g")))
  })
}

pub fn chosen_take(tab: BrowserTab) -> Text { tab.texts(css("#takes")).join("") }

pub fn choose_take(tab: BrowserTab, title: Str) {
  tab.click(css("#takes"))
  tab.click(css("[role=menuitemradio]", text: title))
}

pub fn pick(tab: BrowserTab, side: Str, title: Str) { tab.type(role(:field, side), title) }

pub fn picked(tab: BrowserTab) -> List<Text> {
  titles = tab.texts(css(".sides label:first-child option"))
  ["Before", "After"].map(side => {
    titles[tab.value(role(:field, side)).to_int() else panic("it's a position")]
  })
}

// What the cards say of the hand and of each device.
pub fn badges(tab: BrowserTab) -> List<Text> { tab.texts(css(".hand .badge, .pen .badge")) }

// The advice on smoothing, for each device that has any.
pub fn advice(tab: BrowserTab) -> List<Text> { tab.texts(css(".advice p")) }

// Which of tremor and jitter the cards name.
pub fn named(tab: BrowserTab) -> List<Text> {
  said = tab.texts(css(".verdict strong")).map(it => Text(it.cut(' ').0))
  said.filter(word => word == "Tremor" or word == "Jitter")
}

pub fn expect_only_tremor(tab: BrowserTab) {
  expect named(tab) == ["Tremor"] and badges(tab) == ["Likely cause", "Nothing found"]
  expect not advice(tab).any(it => it.contains("already steady"))
}

pub fn expect_only_jitter(tab: BrowserTab) {
  expect named(tab) == ["Jitter"] and badges(tab) == ["Nothing found", "Likely cause"]
  expect not advice(tab).any(it => it.contains("already steady"))
}

// Turns to Compare if that isn't showing.
fn in_compare(tab: BrowserTab, selector: Str) -> List<Text> {
  if tab.count(css(".compare")) == 0 { tab.click(role(:tab, "Compare")) }
  tab.texts(css(selector))
}

// The first row is the tremor's.
pub fn rows(tab: BrowserTab) -> List<Text> { in_compare(tab, ".changes tbody tr") }

pub fn verdicts(tab: BrowserTab) -> List<Text> { in_compare(tab, ".change") }

pub fn advised(tab: BrowserTab) -> List<Text> { in_compare(tab, ".advised dd") }

// The first number in an element's text.
pub fn number_in(tab: BrowserTab, target: Str) -> F64 {
  words = tab.texts(target).join(" ").split(' ').list().filter_map(word => word.to_float())
  words.first() else panic("it shows a number")
}
