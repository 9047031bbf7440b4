// How figures are written.
import ../rules/recording { millisecond, second }
import ../rules/traces { Lane }

pub fn seconds(time: Int, decimals: Int = 2) -> Text {
  "{(F64(time) / F64(second)).to_fixed(decimals)} s"
}

pub fn duration(time: Int) -> Text {
  if time >= second { seconds(time) } else { "{(time + millisecond / 2) / millisecond} ms" }
}

pub fn amount(lane: Lane, value: F64?) -> Text {
  number = value else return "–"
  "{number.abs().to_fixed(lane.decimals)}{lane.unit}"
}

expect duration(34_600) == "35 ms" and duration(1_250_000) == "1.25 s"
expect amount(:wobble, -0.456) == "0.46 px" and amount(:pressure, none) == "–"
