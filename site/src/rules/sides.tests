import ./cases { dot }
import ./helpers { stroke_of, takes_of }

// What's compared at first, if these devices drew in each take and an empty one follows.
fn usual(drew: [List<Device>]) -> List<(Int, Device)> {
  lines =
    drew.map(devices => devices.map(it => List.filled(1, stroke_of(dot()[0].samples, device: it))))
  var takes = takes_of(lines)
  _ = takes.start_new()
  (before, after) = usual_pair(picks_in(takes)) else return []
  [(before.number, before.device), (after.number, after.device)]
}

test "there's nothing to compare until there are two sides" {
  expect usual([]).is_empty() and usual([[:pen, :pen]]).is_empty()
  expect usual([[:touch, :pen]]) == [(0, Device.pen), (0, Device.touch)]
}

test "the last two takes with ink are compared, by one device if it drew in both" {
  expect usual([[:pen], [:pen], [:mouse]]) == [(1, Device.pen), (2, Device.mouse)]
  expect usual([[:pen, :touch], [:mouse, :touch]]) == [(0, Device.touch), (1, Device.touch)]
}

test "a side follows its take to its new number, for as long as its device has ink there" {
  left = takes_of([[dot()], [dot()]])
  sides = [0, 1, 2].map(number => Pick { number, device: :pen })
  for (gone, numbers) in [(0, [-1, 0, 1]), (1, [0, -1, 1]), (2, [0, 1, -1])] {
    expect sides.map(side => side.after_removal(gone, left)?.number else -1) == numbers
  }

  expect sides[1].after_removal(none, left) == sides[1]
  expect Pick { number: 1, device: :touch }.after_removal(none, left) is none
}
