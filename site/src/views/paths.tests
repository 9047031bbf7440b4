import ../rules/helpers { sample }
import ../rules/ink { marks }

test "each mark is drawn once, between its own samples, and none where there's no ink" {
  percents = [50, 50, 0, 0, 50, 50]
  drawn = marks(List.filled_by(6, i => sample(i, i, 7, percent: percents[i])), true)
  expect ink_paths(drawn) == [
    InkPath { width: 380, steps: "M0 700L0 700L100 700M400 700L500 700" },
    InkPath { width: 220, steps: "M100 700L200 700M300 700L400 700" },
  ]
}
