// The two layers of ink on the paper, and the way back from either of them to the samples. The
// preview is drawn over the recorded ink, and has no strokes while it's off.
import ./geometry { Point }
import ./ink { Area, Ink, Mark, Place, marks, nearer_end, sample_near }
import ./pieces { is_recorded }
import ./pressure { devices_with_pressure, has_pressure }
import ./recording { Recording, Time }
import ./selection { Selection }
import ./smoothing { preview }
import ./spans { Span, spans_of }

pub fn recorded_layer(recording: Recording) -> Ink {
  claim has_a_mark_for_each_sample(result, recording)
  claim every i, stroke in recording.strokes {
    result[i] == marks(stroke.samples, has_pressure(recording, stroke.device))
  }

  sensing = devices_with_pressure(recording)
  recording.strokes.map(stroke => marks(stroke.samples, sensing.has(stroke.device)))
}

pub fn previewed_layer(recording: Recording, window_ms: Time) -> Ink {
  require window_ms <= 1000
  claim has_a_mark_for_each_sample(result, recording)
  claim every i, stroke in recording.strokes {
    result[i] == marks(preview(stroke.samples, window_ms), has_pressure(recording, stroke.device))
  }

  sensing = devices_with_pressure(recording)
  recording.strokes.map(
    stroke => marks(preview(stroke.samples, window_ms), sensing.has(stroke.device))
  )
}

spec fn has_a_mark_for_each_sample(layer: [List<Mark>], recording: Recording) -> Bool {
  layer.size == recording.strokes.size
    and every i, stroke in recording.strokes { layer[i].size == stroke.samples.size }
}

// Some ink shows within this distance of the point. At 0, the point is on it.
spec fn shows_near(layer: [List<Mark>], point: Point, reach: Int) -> Bool {
  any stroke in layer {
    any mark in stroke { mark.width > 0 and mark.distance_to(point) <= reach }
  }
}

// The place is the nearer sample of a mark that shows, and no mark that shows is nearer.
spec fn leads_to(layer: [List<Mark>], point: Point, place: Place) -> Bool {
  0 <= place.stroke < layer.size and any sample, mark in layer[place.stroke] {
    mark.width > 0
      and not shows_near(layer, point, mark.distance_to(point) - 1)
      and place == nearer_end(layer, Place { ..place, sample }, point)
  }
}

pub fn place_at(
  previewed: [List<Mark>],
  recorded: [List<Mark>],
  point: Point,
  reach: Size,
) -> Place? {
  claim (result is not none)
    == (shows_near(previewed, point, reach) or shows_near(recorded, point, reach))

  // Ink that's under the point comes before ink that's only near it, and then the preview is first.
  spec is_previewed = shows_near(previewed, point, 0)
    or (shows_near(previewed, point, reach) and not shows_near(recorded, point, 0))
  claim if result is some(place) {
    if is_previewed { leads_to(previewed, point, place) } else { leads_to(recorded, point, place) }
  }

  for limit in [0, reach] {
    if sample_near(previewed, point, limit) is some(place) { return place }
    if sample_near(recorded, point, limit) is some(place) { return place }
  }

  none
}

// Whichever layer is pointed at, the answer is a sample that was recorded.
pub proof fn ink_leads_to_a_recorded_sample(
  recording: Recording,
  previewed: [List<Mark>],
  recorded: [List<Mark>],
  point: Point,
  reach: Size,
) {
  require has_a_mark_for_each_sample(recorded, recording)
  require previewed.is_empty() or has_a_mark_for_each_sample(previewed, recording)
  claim if place_at(previewed, recorded, point, reach) returns found and found is some(place) {
    is_recorded(recording, place)
  }
}

// What a box selects, which is both samples of each mark that it catches. A stroke's preview only
// counts if some of it shows there.
pub fn caught_by(previewed: [List<Mark>], recorded: [List<Mark>], area: Area) -> Selection {
  require previewed.size <= recorded.size
    and every i, row in previewed { row.size == recorded[i].size }
  claim every i, drawn in recorded {
    is_previewed = i < previewed.size and shows_in(previewed[i], area)
    every j in 0..drawn.size {
      result.has(i, j)
        == (is_caught(drawn, j, area) or (is_previewed and is_caught(previewed[i], j, area)))
    }
  }

  // No ink that shows in the box is left out, whatever else is there.
  claim has_all_that_shows(result, recorded, area) and has_all_that_shows(result, previewed, area)

  strokes = List.filled_by(recorded.size, i => {
    is_previewed = i < previewed.size and shows_in(previewed[i], area)
    spans_caught(recorded[i], if is_previewed { previewed[i][..] } else { [] }, area)
  })

  Selection { strokes }
}

fn spans_caught(drawn: [Mark], smoothed: [Mark], area: Area) -> List<Span> {
  claim every i in 0..drawn.size {
    result.any(span => span.has(i)) == (is_caught(drawn, i, area) or is_caught(smoothed, i, area))
  }

  spans_of(
    List.filled_by(drawn.size, i => is_caught(drawn, i, area) or is_caught(smoothed, i, area))
  )
}

// The box catches the mark that leads up to this sample, or the one that leaves it.
fn is_caught(drawn: [Mark], sample: Size, area: Area) -> Bool {
  claim result == any j, mark in drawn { area.is_crossed_by(mark) and j - 1 <= sample <= j }

  (sample < drawn.size and area.is_crossed_by(drawn[sample]))
    or (sample + 1 < drawn.size and area.is_crossed_by(drawn[sample + 1]))
}

spec fn has_all_that_shows(selection: Selection, layer: [List<Mark>], area: Area) -> Bool {
  every i, drawn in layer {
    every j, mark in drawn {
      if mark.width > 0 and area.is_crossed_by(mark) {
        selection.has(i, max(j - 1, 0)) and selection.has(i, j)
      }
    }
  }
}

fn shows_in(drawn: [Mark], area: Area) -> Bool {
  claim result == any mark in drawn { mark.width > 0 and area.is_crossed_by(mark) }

  drawn.any(mark => mark.width > 0 and area.is_crossed_by(mark))
}
