// Keeps the person's own sheet through a reload. Each tab has its own, so two tabs can't overwrite
// each other, and each stroke has its own key, so keeping one doesn't rewrite the rest.
import widgets/toasts
import ../rules/recording { Stroke }
import ../rules/session_file { read_stroke, write_stroke }
import ../rules/takes { Takes, name_from }

const stroke_prefix = "stroke-"

// A take's name is kept under the number of its first stroke, even before that's drawn.
const take_prefix = "take-"

var is_full = false

// It stops at the first stroke that's missing or damaged.
pub fn restore() -> Takes {
  var takes = Takes(), number = 0
  loop {
    if Storage.get(:tab, "{take_prefix}{number}") is some(text) {
      if number > 0 and not takes.start_new() { break }
      if name_from(text) is some(name) { takes.rename(takes.newest(), name) }
    }

    text = Storage.get(:tab, "{stroke_prefix}{number}") else break
    if not takes.add(read_stroke(text) else break) { break }
    number += 1
  }

  takes
}

pub fn keep(number: Int, stroke: Stroke) {
  if @is_full { return }

  // Whatever was left after a damaged stroke mustn't come back behind this one.
  for prefix in [stroke_prefix, take_prefix] { _ = Storage.set(:tab, "{prefix}{number + 1}", none) }
  if not Storage.set(:tab, "{stroke_prefix}{number}", write_stroke(stroke)) {
    run_out("New strokes")
  }
}

// If this fails, no more strokes are kept either, or they'd come back in the take before.
pub fn keep_take(takes: Takes, number: Int) {
  first_stroke = takes.strokes_before(number)
  if not Storage.set(:tab, "{take_prefix}{first_stroke}", takes.all[number].name) {
    run_out("New takes, names and strokes")
  }
}

// A removal renumbers and moves all but the first `unchanged` strokes. It may also make room for
// some that had none.
pub fn keep_after_removal(takes: Takes, unchanged: Int) {
  var first = 0, count = 0
  while first < unchanged and Storage.get(:tab, "{stroke_prefix}{first}") is not none { first += 1 }
  forget(from: first)
  for number, one in takes.all {
    if count >= first { keep_take(takes, number) }
    for stroke in one.analysis.recording.strokes {
      if count >= first { keep(count, stroke) }
      count += 1
    }
  }
}

fn run_out(lost: Str) {
  if @is_full { return }
  @is_full = true
  toasts.show(
    "{lost} won't outlast a reload, as this browser has no room. Save keeps them all.",
    kind: :warning,
    duration: 0s,
  )
}

// Forgets the strokes from this number on, and the takes that start with them.
pub fn forget(from: Int = 0) {
  for key in Storage.keys(:tab) {
    digits = key.strip_prefix(stroke_prefix) else key.strip_prefix(take_prefix) else continue
    if digits.to_int() is some(number) and number >= from { _ = Storage.set(:tab, key, none) }
  }

  @is_full = false
}
