// Takes the selected strokes off the person's own sheet.
import widgets/dialog
import ./desk
import ./focus

pub live can_remove = desk.source == :sheet and not focus.selection.is_empty()

pub action ask_to_remove() {
  skip if running

  if not @can_remove { return }
  focus.finish_sweep()
  (number, strokes) = (desk.chosen, focus.selection.touched())
  (subject, object) = if strokes.size == 1 { ("It", "it") } else { ("They", "them") }
  is_sure = await dialog.confirm(
    "Remove {strokes.size.with_noun("stroke", "strokes")}?",
    detail: "{subject} can't be brought back, unless you've saved {object}.",
    accept: "Remove {object}",
    is_destructive: true,
  )

  // A file can finish opening behind the question, and a drag that's still held can go on.
  is_same = @can_remove and desk.chosen == number and focus.selection.touched() == strokes
  if is_sure and is_same { desk.remove_selected() }
}
