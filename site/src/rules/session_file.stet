// A recording as JSON. Each sample is [microseconds, x, y, pressure], with x and y in hundredths of
// a pixel and pressure out of 10,000, so a file holds exactly what was recorded.
import json { Json }
import ./geometry { Coordinate, Point }
import ./recording { Device, Pressure, Recording, Sample, Stroke, Time }

const format_name = "pen-strokes-1"

data SavedStroke { device: Device, samples: List<(Time, Coordinate, Coordinate, Pressure)> }
data SavedRecording { format: Text, strokes: List<SavedStroke> }

SavedStroke is Json { is_saved = true }
SavedRecording is Json { is_saved = true }

fn to_saved(stroke: Stroke) -> SavedStroke {
  samples = stroke.samples.map(sample => (sample.time, sample.at.x, sample.at.y, sample.pressure))
  SavedStroke { device: stroke.device, samples }
}

fn from_saved(saved: SavedStroke) -> Stroke? {
  samples =
    saved.samples.map(((time, x, y, pressure)) => Sample { time, at: Point { x, y }, pressure })
  Stroke.of(saved.device, samples)
}

pub fn write_stroke(stroke: Stroke) -> Text { json.encode(to_saved(stroke)) }

pub fn read_stroke(text: Str) -> Stroke? { from_saved(try json.try_decode<SavedStroke>(text)) }

pub fn write_recording(recording: Recording) -> Text {
  json.encode(SavedRecording { format: format_name, strokes: recording.strokes.map(to_saved) })
}

pub fn begins_as_saved(head: [u8]) -> Bool { head.contains(format_name) }

// Returns none for any other kind of file, and for one that's out of range or out of order.
pub fn read_recording(text: Str) -> Recording? {
  saved = try json.try_decode<SavedRecording>(text)
  if saved.format != format_name { return none }
  var recording = Recording()
  for stroke in saved.strokes {
    if not recording.add(try from_saved(stroke)) { return none }
  }

  recording
}
