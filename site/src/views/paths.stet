// SVG paths for ink. They're in hundredths of a pixel, as the samples are.
import ../rules/ink { Mark }
import ../rules/selection { Selection }

pub data InkPath { key width: Int, steps: Text }

// One path for each width of mark.
pub fn ink_paths(marks: [Mark]) -> List<InkPath> {
  var by_width = Map<Int, Text>()
  for i, mark in marks {
    if mark.width == 0 { continue }
    edit steps = by_width.get_or_insert(mark.width, "")
    if i == 0 or marks[i - 1].width != mark.width { steps.add("M{mark.from.x} {mark.from.y}") }
    steps.add("L{mark.to.x} {mark.to.y}")
  }

  by_width.map((width, steps) => InkPath { width, steps })
}

// A line through each span of selected samples. One sample by itself shows as a dot.
pub fn selected_path(ink: [List<Mark>], selection: Selection) -> Text {
  var steps = ""
  for stroke, spans in selection.strokes {
    for span in spans {
      points = ink[stroke][span.from..span.to].map(mark => "{mark.to.x} {mark.to.y}")
      steps.add("M" + points.join("L") + "h0")
    }
  }

  steps
}
