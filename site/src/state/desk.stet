// The session that's open, and all that follows from it.
import ../rules/ink { Ink, Place, marks }
import ../rules/pressure { devices_with_pressure }
import ../rules/recording { Recording, Sample }
import ../rules/session { Session }
import ../rules/traces { Lane }
import ../samples/examples { Example }
import ./focus
import ./zoom

pub type Source = example(Example) | file(name: Text)

pub var source = Source.example(:mixed)
pub var session = Session.of(Example.mixed.recording())

pub live strokes = @session.recording.strokes
pub live sensing = devices_with_pressure(@session.recording)

pub live recorded_ink: Ink =
  @strokes.map(stroke => marks(stroke.samples, @sensing.has(stroke.device)))

// For each lane, the values of each stroke.
pub live lanes = Lane.all.map(lane => lane_values(lane))

fn lane_values(lane: Lane) -> List<List<F64?>> {
  List.filled_by(@strokes.size, i => {
    stroke = @strokes[i]
    lane.values(stroke.samples, @session.studies[i], @sensing.has(stroke.device))
  })
}

pub fn sample_in(place: Place) -> Sample { @strokes[place.stroke].samples[place.sample] }

pub fn value_at(lane: Lane, place: Place) -> F64? { @lanes[Int(lane)][place.stroke][place.sample] }

pub fn open_example(example: Example) { open(:example(example), example.recording()) }

pub fn open_file(name: Str, recording: Recording) { open(:file(name), recording) }

fn open(chosen: Source, recording: Recording) {
  @source = chosen
  @session = Session.of(recording)
  focus.clear()
  zoom.show_all()
}
