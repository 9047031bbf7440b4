// Where findings are marked: rings on the paper, and flags above the timeline.
import icons { Icon }
import ../rules/findings { Finding, Kind }
import ../rules/geometry { pixel }
import ../rules/selection { from_to }
import ../state/desk
import ../state/focus
import ../state/zoom
import ./paths { selected_path }
import ./words { seconds }

pub view KindIcon(kind: Kind) {
  match kind {
    :hook => <Icon name={icons.corner_right_up}/>
    :ceiling => <Icon name={icons.arrow_up_to_line}/>
    :dropout => <Icon name={icons.scissors}/>
  }
}

// A ceiling lasts a while, so its whole length is tinted. The others get a ring.
pub view FindingRings() {
  for i, finding in desk.findings key i {
    if finding.kind() == :ceiling {
      selection = from_to(desk.analysis.recording, finding.first, finding.last)
      <path class="tint ceiling" d={selected_path(desk.recorded_ink, selection)}/>
    } else {
      (from, to) = (desk.sample_in(finding.first).at, desk.sample_in(finding.last).at)
      radius = (from.to(to).pixels() / 2.0 + 11.0) * F64(pixel)
      <circle
        class="ring {finding.kind().name}"
        cx={(from.x + to.x) / 2}
        cy={(from.y + to.y) / 2}
        r={radius}
      />
    }
  }
}

pub view FindingFlags(...div) {
  <div ...>
    for number, findings in desk.findings_by_take key number {
      for i, finding in findings key i {
        period = finding.period(desk.takes.all[number].analysis.recording)
        if zoom.shown.overlaps(period) {
          middle = (max(period.from, zoom.shown.from) + min(period.to, zoom.shown.to)) / 2
          label = "{finding.kind().label} at {seconds(period.from)}"
          <button
            class="plain flag {finding.kind().name}"
            style.left="{100.0 * zoom.shown.share_at(middle)}%"
            aria-label={label}
            data-tip={label}
            tabindex="-1"
            on.click={
              desk.choose_take(number)
              focus.visit_finding(i)
            }
          >
            <KindIcon kind={finding.kind()}/>
          </button>
        }
      }
    }
  </div>
}
