// Saving a session to a file, and opening one.
import widgets/toasts
import ../rules/session_file { begins_as_saved, read_takes, write_takes }
import ./desk
import ./recorder

// A larger file than this, which may be a video, is only read if it begins as a session does.
const largest_unknown_file = 20_000_000

pub fn save_session() {
  recorder.finish()
  text = write_takes(desk.takes)
  Files.download(Files.from_bytes("pen-session.json", "application/json", text.bytes))
  desk.note_saved()
}

pub action open_session(file: File) {
  restart if running

  name = Files.name(file)
  is_worth_reading = Files.size(file) <= largest_unknown_file
    or (await Files.read_bytes(Files.slice(file, 0, 100)) is some(head) and begins_as_saved(head))
  text = if is_worth_reading { await Files.read_text(file) } else { none }
  if text is some(contents) and read_takes(contents) is some(takes) {
    desk.open_file(name, takes)
  } else {
    toasts.show("{name} isn't a session that was saved from this page.", kind: :error)
  }
}
