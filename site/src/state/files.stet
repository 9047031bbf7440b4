// Saving a session to a file, and opening one.
import widgets/toasts
import ../rules/session_file { read_recording, write_recording }
import ./desk
import ./recorder

// This is about an hour of drawing.
const largest_file = 20_000_000

pub fn save_session() {
  recorder.finish()
  text = write_recording(desk.session.recording)
  Files.download(Files.from_bytes("pen-session.json", "application/json", text.bytes))
  desk.note_saved()
}

pub action open_session(file: File) {
  restart if running

  name = Files.name(file)
  if Files.size(file) > largest_file {
    toasts.show("{name} is over 20 MB, which is too large to open.", kind: :error)
    return
  }

  text = await Files.read_text(file)
  if text is some(contents) and read_recording(contents) is some(recording) {
    desk.open_file(name, recording)
  } else {
    toasts.show("{name} isn't a session that was saved from this page.", kind: :error)
  }
}
