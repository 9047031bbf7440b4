// The sample sessions. Each is the same picture, drawn with different troubles.
import ../rules/takes { Takes }
import ./simulator { Habits, draw_lines }
import ./wren

pub table Example  | title: Str {
  mixed            | "A bit of everything"
  shaky_hand       | "A shaky hand"
  worn_pen         | "A worn pen"
  soft_curve       | "Too soft a pressure curve"
  mouse            | "Drawn with a mouse"
  clean            | "Nothing wrong"
  before_and_after | "Before and after"
}

const worn_nib = Habits { jitter: 0.5, broken: [0, 1, 6, 10, 17, 18, 27] }

// The habits of each of its takes.
fn Example.habits(self) -> List<Habits> {
  match self {
    :mixed => [Habits { tremor: 0.8, hooked: [5, 19, 28], heavy: [1, 7, 23], broken: [0, 17, 30] }]
    :shaky_hand => [Habits { tremor: 1.3, hooked: [5, 9, 12, 13, 14, 22, 28, 31] }]
    :worn_pen => [worn_nib]
    :soft_curve => [Habits { heavy: [0, 1, 6, 7, 10, 11, 17, 18, 20, 24, 26, 30] }]
    :mouse => [Habits { device: :mouse, tremor: 0.2 }]
    :clean => [Habits {}]
    :before_and_after => [Habits { ..worn_nib, name: "Worn nib" }, Habits { name: "New nib" }]
  }
}

pub fn Example.takes(self) -> Takes {
  var takes = Takes()
  for number, habits in @habits() {
    if number > 0 and not takes.start_new() { panic("each take has the whole picture") }
    takes.rename(number, habits.name)
    draw_lines(wren.lines(), habits, edit takes)
  }

  takes
}
