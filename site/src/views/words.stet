// How figures are written.
import ../rules/recording { Device, millisecond, second }
import ../rules/traces { Lane }

pub fn seconds(time: Int, decimals: Int = 2) -> Text {
  "{(F64(time) / F64(second)).to_fixed(decimals)} s"
}

pub fn duration(time: Int) -> Text {
  if time >= second { seconds(time) } else { "{(time + millisecond / 2) / millisecond} ms" }
}

pub fn amount(lane: Lane, value: F64?) -> Text {
  number = value else return "–"
  "{number.abs().to_fixed(lane.decimals)}{lane.unit}"
}

// What a sentence about one device starts with, in a place that speaks of this many.
pub fn lead_in(device: Device, device_count: Int) -> Text {
  if device_count > 1 { "With the {device.label}: " } else { "" }
}

expect duration(34_600) == "35 ms" and duration(1_250_000) == "1.25 s"
expect amount(:wobble, -0.456) == "0.46 px" and amount(:pressure, none) == "–"
