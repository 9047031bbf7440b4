// Figures about the selected samples.
import ./analysis { Analysis }
import ./ink { Area, Place }
import ./pressure { devices_with_pressure }
import ./recording { Pressure, Recording }
import ./selection { Selection }
import ./statistics { largest, median }

// `time_down` leaves out the time between the selection's spans.
pub data Summary {
  sample_count: Int,
  time_down: Int,
  peak_pressure: Pressure?,
  top_speed: F64,
  wobble: F64?,
}

pub fn summarize(analysis: Analysis, selection: Selection) -> Summary {
  places = selection.places()
  sensing = devices_with_pressure(analysis.recording)
  pressures = places.filter_map(place => {
    stroke = analysis.recording.strokes[place.stroke]
    if sensing.has(stroke.device) { some(stroke.samples[place.sample].pressure) } else { none }
  })

  wobbles = places.filter_map(place => {
    analysis.studies[place.stroke].measures.wobbles[place.sample]
  })

  Summary {
    sample_count: places.size,
    time_down: selection.periods(analysis.recording).sum(period => period.size()),
    peak_pressure: pressures.max(),
    top_speed: largest(
      places.map(place => analysis.studies[place.stroke].measures.speeds[place.sample])
    ),
    wobble: if wobbles.is_empty() { none } else { median(wobbles, it => it.strayed().abs()) },
  }
}

// The least area that holds these samples.
pub fn bounds(recording: Recording, places: [Place]) -> Area? {
  points = places.map(place => recording.strokes[place.stroke].samples[place.sample].at)
  (xs, ys) = (points.map(point => point.x), points.map(point => point.y))
  Area { left: try xs.min(), top: try ys.min(), right: try xs.max(), bottom: try ys.max() }
}
