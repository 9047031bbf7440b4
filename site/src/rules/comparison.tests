import math { tau }
import random
import ./cases { always_full, blobbed, broken, dot, hooked, noisy, plain, sloped }
import ./diagnosis { clues }
import ./findings { findings_in }
import ./generators { any_lines, any_size }
import ./helpers { Drawn, in_steps, repeated, stroke_of, takes_of, traced, with_noise }
import ./reading { Reading }
import ./roughness { Roughness }

// Two takes from a pen.
fn sides_of(before: List<Drawn>, after: List<Drawn>) -> List<Side> {
  takes_of([before, after]).all.map(one => {
    Side.of(one.analysis, findings_in(one.analysis.recording), :pen)
  })
}

// Their five rows.
fn changes(before: List<Drawn>, after: List<Drawn>) -> List<Change> {
  sides = sides_of(before, after)
  Trouble.all.map(trouble => change_in(trouble, sides[0], sides[1]))
}

fn hooks_in(count: Int, lines: Int) -> List<Drawn> {
  repeated(count, hooked()) + repeated(lines - count, plain())
}

test "a share of lines has only changed if that's too much for chance" {
  (before, after, expected) = each(
    ((4, 10), (0, 10), Change.better),
    ((5, 10), (5, 60), Change.better),
    ((3, 10), (0, 10), Change.unclear),
    ((2, 5), (0, 60), Change.unclear),
    ((3, 3), (0, 3), Change.better),
    ((3, 3), (0, 2), Change.unknown),
  )
  expect changes(hooks_in(before.0, before.1), hooks_in(after.0, after.1))[2] == expected
}

test "broken lines are worse, and dots tell nothing" {
  expect changes(repeated(10, plain()), repeated(10, broken()))
    == [Change.unclear, :unclear, :unclear, :worse, :unclear]
  expect changes(repeated(10, hooked()), repeated(10, dot())) == List.filled(5, Change.unknown)
}

test "a tremor has to fall by a quarter, and heavy jitter hides both it and hooks" {
  shaky = repeated(3, plain(shake: 1.0))
  expect changes(shaky, repeated(9, plain()))[0] == :better
  expect changes(shaky, repeated(3, plain(shake: 0.5)))[0] == :better
  expect changes(shaky, repeated(3, plain(shake: 0.9)))[0] == :unclear
  expect changes(shaky, [1, 2, 3].map(noisy))
    == [Change.unknown, :worse, :unknown, :unclear, :unclear]
}

test "a pen that has lost its pressure isn't better for having no ceilings" {
  expect changes(repeated(10, blobbed()), repeated(10, always_full()))[4] == :unknown
}

test "a shake that steps hid isn't worse for leaving mouse mode" {
  lines = repeated(3, sloped(shake: 0.4))
  expect changes(in_steps(lines), lines)[..2] == [Change.unknown, :better]
  expect changes(lines, in_steps(lines))[..2] == [Change.unknown, :worse]
}

test "a shake that noise hid isn't worse without it" {
  (shake, noise) = each((0.3, 0.5), (1.0, 1.0))
  lines = repeated(3, plain(shake: shake))
  noisy_lines = with_noise(lines, noise, seed: each(1..=12))
  expect changes(noisy_lines, lines)[..2] is [:unknown | :unclear, :better]
}

// An exact copy, with noise or whole steps added.
fn from_a_worse_pen(lines: [Drawn], edit rng: random.Rng) -> List<Drawn> {
  if rng.chance(0.5) { return in_steps(lines, step: any_size(edit rng, 0.5, 4.0)) }
  with_noise(lines, any_size(edit rng, 0.2, 2.0), seed: rng.below(1_000_000))
}

test "the same shake is never better or worse through another pen" (seed: u32) {
  var rng = random.new(seed)
  for _ in 0..3 {
    lines = any_lines(rng.below(1_000_000), 3, shake: any_size(edit rng, 0.2, 3.0))
    expect changes(from_a_worse_pen(lines, edit rng), lines)[0] is :unknown | :unclear
  }
}

test "a real change in tremor shows, though the jitter changed too" {
  steady = repeated(3, plain())
  expect changes(with_noise(steady, 0.5), repeated(3, plain(shake: 2.0)))[..2]
    == [Change.worse, :better]
  expect changes(with_noise(repeated(3, plain(shake: 1.0)), 0.5), steady)[..2]
    == [Change.better, :better]
}

test "hooks that noise hid aren't worse without it" {
  lines = repeated(10, hooked(pixels: 5))
  expect changes(with_noise(lines, 0.5), lines)[1..3] == [Change.better, :unknown]
  expect changes(lines, with_noise(lines, 0.5))[1..3] == [Change.worse, :unknown]
}

test "a real change in hooks shows, if jitter went the same way or didn't change" {
  (before, after) = (with_noise(repeated(10, hooked()), 0.5), repeated(10, plain()))
  expect changes(before, after)[1..3] == [Change.better, :better]
  expect changes(before, with_noise(after, 0.5, seed: 2))[1..3] == [Change.unclear, :better]
}

test "the same mouse is no better or worse for a steadier hand" {
  shaky = in_steps(repeated(3, sloped(shake: each(1.0, 2.0))))
  steady = in_steps(repeated(3, sloped()))
  expect changes(shaky, steady)[..2] == [Change.better, :unknown]
  expect changes(steady, shaky)[..2] == [Change.worse, :unknown]
}

test "the same mouse is never better or worse in another hand, up to half a step" (seed: u32) {
  var rng = random.new(seed)
  (step, shake) = (any_size(edit rng, 0.5, 4.0), any_size(edit rng, 0.2, 3.0))
  shaky = in_steps(any_lines(rng.below(1_000_000), 3, shake: shake), step: step)
  steady = in_steps(any_lines(rng.below(1_000_000), 3), step: step)
  sides = sides_of(shaky, steady)
  expect change_in(:jitter, sides[0], sides[1]) is :unknown | :unclear
    or sides.any(side => side.jitter() > step / 2.0)
}

test "a real change in the pen shows, if it has left its steps or had more jitter than they make" {
  lines = repeated(3, sloped())
  expect changes(in_steps(lines), lines)[1] == :better
  expect changes(in_steps(with_noise(lines, 1.5)), in_steps(lines))[1] == :better
}

test "a sound pen's quick lines aren't taken for steps" {
  quick = [
    stroke_of(
      traced(2000, t => (400.0 * t, 300.0 * t + 0.3 * (8.0 * tau * t).sin()), per_second: 60)
    ),
  ]
  lines = with_noise(repeated(3, quick), 0.05)
  expect changes(in_steps(repeated(3, sloped())), lines)[1] == :better
}

test "hooks go by the jitter row as it's shown, so they count where it says Can't tell" {
  sides = sides_of(in_steps(repeated(10, hooked(shake: 1.0))), in_steps(repeated(10, sloped())))
  expect apparent_change(:jitter, sides[0], sides[1]) == :worse
  expect change_in(:jitter, sides[0], sides[1]) == :unknown
  expect change_in(:hooks, sides[0], sides[1]) == :better
}

fn with_wobble(wobble: F64, jitter: F64, step: F64? = none) -> Side {
  reading = Reading { whole: Roughness { count: 1000, wobble, jitter } }
  diagnosis = Diagnosis { device: :pen, reading, clues: clues(reading, []), lines: [] }
  Side { diagnosis, has_pressure: true, step }
}

// The longer strokes' tremor is 0.16 px, and their jitter 0.3 px.
test "clean short strokes don't lower the jitter that a tremor could be hiding behind" {
  var after = with_wobble(0.17, 0.15)
  expect change_in(:tremor, with_wobble(0.6, 0.0), after) == :better
  after.diagnosis.reading.short_strokes =
    :made_up_for(Roughness { count: 600, wobble: 0.34, jitter: 0.3 })
  expect doubt_about(:tremor, with_wobble(0.6, 0.0), after) == Doubt.hidden_tremor(:after)
  expect change_in(:tremor, with_wobble(0.7, 0.0), after) == :better
}

test "three quarters is a change, but not from a size that's too slight to name" {
  for (was, now, expected) in [
    (1.0, 0.75, Change.better),
    (1.0, 0.76, :unclear),
    (0.2, 0.0, :unclear),
  ] {
    expect change_in(:tremor, with_wobble(was, 0.0), with_wobble(now, 0.0)) == expected
    expect change_in(:jitter, with_wobble(was, was), with_wobble(now, now)) == expected
  }
}

// A wobble of 0.625 px is a tremor of 0.5 px and jitter of 0.375 px, which add up to 0.875 px.
test "a tremor has only fallen if it's at most three quarters with its own side's jitter added" {
  expect change_in(:tremor, with_wobble(1.17, 0.0), with_wobble(0.625, 0.375)) == :better
  expect change_in(:tremor, with_wobble(1.16, 0.0), with_wobble(0.625, 0.375)) == :unknown
  expect change_in(:tremor, with_wobble(0.5, 0.0), with_wobble(0.375, 0.375)) == :better
  expect change_in(:tremor, with_wobble(0.625, 0.375), with_wobble(0.375, 0.0)) == :better
  expect change_in(:tremor, with_wobble(0.6, 0.0), with_wobble(0.625, 0.375)) == :unclear
}

test "jitter is only in doubt if each side has at most half of its own step" {
  (was, was_step, now_step, expected) = each<(F64, F64?, F64?, Change)>(
    (1.0, some(2.0), some(0.5), Change.unknown),
    (1.01, some(2.0), some(0.5), Change.better),
    (1.0, some(2.0), some(0.49), Change.better),
    (1.0, some(2.0), none, Change.better),
    (0.3, some(2.0), some(0.5), Change.unclear),
  )
  expect change_in(
    :jitter,
    with_wobble(was, was, step: was_step),
    with_wobble(0.25, 0.25, step: now_step),
  ) == expected
}

// A gap that's within rounding of the limit is just at it, which isn't over it.
test "the rule for chance is 2√(p(1−p)(1/m+1/n)), for every share of up to 30 lines" {
  var ties = 0
  for m in 3..=30 {
    for n in 3..=30 {
      for a in 0..=m {
        for b in 0..=n {
          p = F64(a + b) / F64(m + n)
          limit = 2.0 * (p * (1.0 - p) * (1.0 / F64(m) + 1.0 / F64(n))).sqrt()
          over = F64(a) / F64(m) - F64(b) / F64(n) - limit
          if a >= 3 and limit > 0.0 and over.abs() < 1e-9 { ties += 1 }
          expect is_far_commoner(Share { count: a, lines: m }, Share { count: b, lines: n })
            == (a >= 3 and over > 1e-9)
        }
      }
    }
  }

  expect ties > 0
}

expect is_far_commoner(
  Share { count: 5_000_000, lines: 9_000_000 },
  Share { count: 0, lines: 9_000_000 },
)
