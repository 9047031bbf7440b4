// A session as JSON. Each sample is [microseconds, x, y, pressure], with x and y in hundredths of
// a pixel and pressure out of 10,000, so a file holds exactly what was recorded.
import json { Json }
import ./geometry { Coordinate, Point }
import ./recording { Device, Pressure, Sample, Stroke, Time }
import ./takes { Takes, name_from }

const format_name = "pen-strokes-1"

// A take's first stroke carries its name, so a file has no empty take, and one that names none is a
// single take.
data SavedStroke {
  device: Device,
  samples: List<(Time, Coordinate, Coordinate, Pressure)>,
  starts_take: Text? = none,
}

data SavedRecording { format: Text, strokes: List<SavedStroke> }

SavedStroke is Json { is_saved = true }
SavedRecording is Json { is_saved = true }

fn to_saved(stroke: Stroke) -> SavedStroke {
  samples = stroke.samples.map(sample => (sample.time, sample.at.x, sample.at.y, sample.pressure))
  SavedStroke { device: stroke.device, samples }
}

fn from_saved(saved: SavedStroke) -> Stroke? {
  samples =
    saved.samples.map(((time, x, y, pressure)) => Sample { time, at: Point { x, y }, pressure })
  Stroke.of(saved.device, samples)
}

pub fn write_stroke(stroke: Stroke) -> Text { json.encode(to_saved(stroke)) }

pub fn read_stroke(text: Str) -> Stroke? { from_saved(try json.try_decode<SavedStroke>(text)) }

pub fn write_takes(takes: Takes) -> Text {
  var strokes = List<SavedStroke>()
  for number, one in takes.all {
    for i, stroke in one.analysis.recording.strokes {
      var saved = to_saved(stroke)
      if i == 0 and (number > 0 or not one.name.is_empty()) { saved.starts_take = one.name }
      strokes.push(saved)
    }
  }

  json.encode(SavedRecording { format: format_name, strokes })
}

pub fn begins_as_saved(head: [u8]) -> Bool { head.contains(format_name) }

// Returns none for any other kind of file, and for one that's out of range or out of order.
pub fn read_takes(text: Str) -> Takes? {
  saved = try json.try_decode<SavedRecording>(text)
  if saved.format != format_name { return none }
  var takes = Takes()
  for i, stroke in saved.strokes {
    if stroke.starts_take is some(name) {
      if i > 0 and not takes.start_new() { return none }
      takes.rename(takes.newest(), try name_from(name))
    }

    if not takes.add(try from_saved(stroke)) { return none }
  }

  takes
}
