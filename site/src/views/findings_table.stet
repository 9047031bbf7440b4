// The list of findings.
import fields
import extra/data_table
import ../rules/findings { Finding, Kind }
import ../state/desk
import ../state/focus
import ./finding_marks { KindIcon }
import ./words { duration, seconds }

data Row is fields.Fields { number: Int, kind: Kind, time: Int, detail: Text }

fn detail(finding: Finding) -> Text {
  lasted = duration(finding.period(desk.analysis.recording).size())
  match finding.fault {
    :hook(hook) => "Turns {hook.degrees.to_fixed(0)}° for {hook.pixels.to_fixed(0)} px"
    :ceiling(_) => "Stuck for {lasted}"
    :dropout(gap) if gap.is_fade() => "No pressure for {lasted}"
    :dropout(gap) => "{gap.jump.pixels().to_fixed(0)} px gap in {lasted}"
  }
}

fn row_for(number: Int) -> Row {
  finding = desk.findings[number]
  Row {
    number,
    kind: finding.kind(),
    time: finding.period(desk.analysis.recording).from,
    detail: detail(finding),
  }
}

pub view FindingsTable() {
  live columns = [
    data_table.column("kind", "Finding", width: 102),
    data_table.column("time", "At", width: 76, numeric: true),
    data_table.column("detail", "Detail", sortable: false),
  ]
  live rows = List.filled_by(desk.findings.size, row_for)
  live table =
    data_table.table(@rows, row => "{row.number}", @columns, default_sort: "time", is_paged: false)

  <data_table.Table
    table={@table}
    label="Findings"
    empty="No hooks, ceilings or dropouts were found."
    cards={false}
    class="findings"
  >
    view cell(row, field) {
      match field {
        "kind" => <button
          class="plain row-link {row.kind.name}"
          aria-current={focus.finding == row.number}
          on.click={focus.visit_finding(row.number)}
        >
          <KindIcon kind={row.kind}/>{row.kind.label}
        </button>
        "time" => "{seconds(row.time)}"
        else => "{row.detail}"
      }
    }
  </data_table.Table>
}
