// Keeps the person's own sheet through a reload. Each tab has its own, so two tabs can't overwrite
// each other, and each stroke has its own key, so keeping one doesn't rewrite the rest.
import widgets/toasts
import ../rules/recording { Stroke }
import ../rules/session_file { read_stroke, write_stroke }
import ../rules/takes { Takes }

const prefix = "stroke-"

var is_full = false

// It stops at the first stroke that's missing or damaged.
pub fn restore() -> Takes {
  var takes = Takes(), number = 0
  loop {
    text = Storage.get(:tab, "{prefix}{number}") else break
    if not takes.add(read_stroke(text) else break) { break }
    number += 1
  }

  takes
}

pub fn keep(number: Int, stroke: Stroke) {
  if @is_full { return }

  // Whatever was left after a damaged stroke mustn't come back behind this one.
  _ = Storage.set(:tab, "{prefix}{number + 1}", none)
  if not Storage.set(:tab, "{prefix}{number}", write_stroke(stroke)) {
    @is_full = true
    toasts.show(
      "New strokes won't outlast a reload, as this browser has no room. Save keeps them all.",
      kind: :warning,
      duration: 0s,
    )
  }
}

pub fn forget() {
  for key in Storage.keys(:tab) {
    if key.starts_with(prefix) { _ = Storage.set(:tab, key, none) }
  }

  @is_full = false
}
