import math { tau }
import ./helpers { along, line }

fn stepped(step: F64, across: F64, down: F64) -> List<Sample> {
  along(t => (0.37 + step * (across * t).round(), 0.81 + step * (down * t).round()))
}

test "the step is found at any size, on a slow line or a quick one" {
  step = each(0.25, 0.5, 1.0, 1.234, 2.8, 4.0)
  (across, down) = each((30.0, 3.0), (0.0, -70.0), (730.0, 510.0))
  expect (step_of(stepped(step, across, down)) else 0.0).is_near(step, 0.005)
}

test "a press and a lift that are off the grid don't hide it" {
  var samples = stepped(1.3, 80.0, 8.0)
  samples[0].at.x -= 41
  samples[samples.size - 1].at.y += 57
  expect (step_of(samples) else 0.0).is_near(1.3, 0.005)
}

// At this rate the shake has only three heights, but the line's progress isn't in steps of those.
test "a pen's shake isn't steps" {
  expect step_of(along(t => (150.0 * t, (10.0 * tau * t).sin()), per_second: 60)) is none
}

expect step_of([]) is none
expect step_of(line(0, (0, 0), (2, 1), 50)) is none
