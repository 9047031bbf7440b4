// The panel beside the paper, which says what the chosen take shows.
import widgets/tabs
import ../state/desk
import ./compare_panel { ComparePanel }
import ./findings_table { FindingsTable }
import ./smoothing_panel { SmoothingPanel }
import ./verdict { Verdict }

type ReportTab = diagnosis | findings | smoothing | compare

pub view ReportPanel() {
  var part = ReportTab.diagnosis

  <section class="report" aria-label="Report">
    <tabs.Tabs
      id="report"
      aria-label="Report"
      items={ReportTab.all}
      selected={@part}
      on.select={@part = value}
    >
      view label(part) {
        match part {
          :diagnosis => "Diagnosis"
          :findings => "Findings ({desk.findings.size})"
          :smoothing => "Smoothing"
          :compare => "Compare"
        }
      }
    </tabs.Tabs>
    <tabs.Panel id="report" class="part">
      if desk.strokes.is_empty() and @part != :compare {
        <p class="empty">"Draw a few lines, and this will say how they went."</p>
      } else {
        match @part {
          :diagnosis => <Verdict/>
          :findings => <FindingsTable/>
          :smoothing => <SmoothingPanel/>
          :compare => <ComparePanel/>
        }
      }
    </tabs.Panel>
  </section>
}
