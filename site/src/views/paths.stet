// SVG paths for ink. They're in hundredths of a pixel, as the samples are.
import ../rules/ink { Mark }

pub data InkPath { key width: Int, steps: Text }

// One path for each width of mark.
pub fn ink_paths(marks: [Mark]) -> List<InkPath> {
  var by_width = Map<Int, Text>()
  for i, mark in marks {
    if mark.width == 0 { continue }
    edit steps = by_width.get_or_insert(mark.width, "")
    if i == 0 or marks[i - 1].width != mark.width { steps.add("M{mark.from.x} {mark.from.y}") }
    steps.add("L{mark.to.x} {mark.to.y}")
  }

  by_width.map((width, steps) => InkPath { width, steps })
}
