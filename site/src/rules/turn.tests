test "a finger waits until the pen has been quiet for 5 s" {
  var turn = Turn.pen(1000.0)
  turn.hear_pen(true, 3000.0)
  expect not turn.admit_finger(1, :lands(is_alone: true), 7999.0)
  expect turn.admit_finger(2, :lands(is_alone: false), 8000.0)
  expect not turn.admit_finger(1, :moves, 8001.0) and turn.admit_finger(2, :moves, 8001.0)
}

test "a palm is still one after the pen has lifted, until it lands again" {
  var turn = Turn.pen(0.0)
  expect not turn.admit_finger(1, :lands(is_alone: true), 10.0)
  turn.hear_pen(false, 20.0)
  expect not turn.admit_finger(1, :moves, 30.0) and not turn.admit_finger(1, :lifts, 40.0)
  expect turn.admit_finger(1, :lands(is_alone: true), 50.0) and turn.finger_count() == 1
}
