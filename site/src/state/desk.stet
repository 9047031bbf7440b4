// The session that's open, and all that follows from it.
import ../rules/ink { Ink, marks }
import ../rules/pressure { devices_with_pressure }
import ../rules/session { Session }
import ../samples/examples { Example }

pub var example = Example.mixed
pub var session = Session.of(Example.mixed.recording())

pub live strokes = @session.recording.strokes
pub live sensing = devices_with_pressure(@session.recording)

pub live recorded_ink: Ink =
  @strokes.map(stroke => marks(stroke.samples, @sensing.has(stroke.device)))

pub fn open_example(chosen: Example) {
  @example = chosen
  @session = Session.of(chosen.recording())
}
