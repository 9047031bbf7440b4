// A line is a stroke, or several that dropouts join. How often a fault comes goes by lines.
import ./findings { Finding }
import ./geometry { pixel }
import ./recording { Device, Recording, Stroke }

const dot_reach = 10 * pixel

pub data Line { device: Device, findings: List<Finding> }

// Of some `lines`, this `count` has a fault.
pub data Share { count: Size, lines: Size } where count <= lines

pub fn Share.among(lines: [Line], is_counted: fn(Finding) -> Bool) -> Share {
  Share { count: lines.count(line => line.findings.any(is_counted)), lines: lines.size }
}

// A dot gives a fault no chance to show, so it only counts if it has one.
pub fn lines_in(recording: Recording, findings: [Finding]) -> List<Line> {
  var found_in = List.filled(recording.strokes.size, List<Finding>())
  for finding in findings { found_in[finding.first.stroke].push(finding) }

  var lines = List<Line>(), joined_up_to = -1
  for i, stroke in recording.strokes {
    if i <= joined_up_to {
      lines[lines.size - 1].findings.extend(found_in[i])
    } else if not found_in[i].is_empty() or not is_dot(stroke) {
      lines.push(Line { device: stroke.device, findings: found_in[i] })
    }

    // Only a dropout can end in a later stroke.
    for finding in found_in[i] { joined_up_to = max(joined_up_to, finding.last.stroke) }
  }

  lines
}

fn is_dot(stroke: Stroke) -> Bool {
  stroke.samples.all(sample => {
    away = stroke.samples[0].at.to(sample.at)
    away.dot(away) <= dot_reach * dot_reach
  })
}
