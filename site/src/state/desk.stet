// The session that's open, and all that follows from it.
import ../rules/ink { Ink, marks }
import ../rules/pressure { devices_with_pressure }
import ../rules/recording { Recording }
import ../rules/session { Session }
import ../samples/examples { Example }

pub type Source = example(Example) | file(name: Text)

pub var source = Source.example(:mixed)
pub var session = Session.of(Example.mixed.recording())

pub live strokes = @session.recording.strokes
pub live sensing = devices_with_pressure(@session.recording)

pub live recorded_ink: Ink =
  @strokes.map(stroke => marks(stroke.samples, @sensing.has(stroke.device)))

pub fn open_example(example: Example) { open(:example(example), example.recording()) }

pub fn open_file(name: Str, recording: Recording) { open(:file(name), recording) }

fn open(chosen: Source, recording: Recording) {
  @source = chosen
  @session = Session.of(recording)
}
