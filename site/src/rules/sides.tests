import ./cases { dot, takes_of }
import ./helpers { stroke_of }

// What's compared at first, if these devices drew in each take and an empty one follows.
fn usual(drew: [List<Device>]) -> List<(Int, Device)> {
  lines =
    drew.map(devices => devices.map(it => List.filled(1, stroke_of(dot()[0].samples, device: it))))
  var takes = takes_of(lines)
  _ = takes.start_new()
  (before, after) = usual_pair(picks_in(takes)) else return []
  [(before.number, before.device), (after.number, after.device)]
}

test "there's nothing to compare until there are two sides" {
  expect usual([]).is_empty() and usual([[:pen, :pen]]).is_empty()
  expect usual([[:touch, :pen]]) == [(0, Device.pen), (0, Device.touch)]
}

test "the last two takes with ink are compared, by one device if it drew in both" {
  expect usual([[:pen], [:pen], [:mouse]]) == [(1, Device.pen), (2, Device.mouse)]
  expect usual([[:pen, :touch], [:mouse, :touch]]) == [(0, Device.touch), (1, Device.touch)]
}
