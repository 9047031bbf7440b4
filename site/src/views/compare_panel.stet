// Two takes side by side, and whether the change between them helped.
import fields
import extra/data_table
import ../rules/advice { advice_for }
import ../rules/comparison { Change, Doubt, Figure, Side, Trouble, change_in, doubt_about }
import ../rules/outcomes { Outcome, device_outcomes }
import ../rules/sides { Pick, When }
import ../state/compared
import ../state/desk
import ./smoothing_panel { lag }
import ./words { amount }

data Row is fields.Fields { trouble: Text, before: Text, after: Text, change: Change }

pub view ComparePanel() {
  if compared.shown is some(sides) {
    <div class="compare">
      <div class="sides">
        for when in When.all { <SidePicker when={when} shown={sides[Int(when)]}/> }
      </div>
      <Changes before={side_for(sides[0])} after={side_for(sides[1])} titles={sides.map(title)}/>
      <div class="sides">
        for when in When.all { <Advised when={when} pick={sides[Int(when)]}/> }
      </div>
    </div>
  } else {
    <p class="empty">
      "There's nothing to compare yet. Draw on your sheet, and change one thing, such as your nib. "
      "Then choose New take, and draw again."
    </p>
  }
}

fn title(pick: Pick) -> Text {
  name = desk.takes.title(pick.number)
  is_shared = compared.picks.count(other => other.number == pick.number) > 1
  if is_shared { "{name}, {pick.device.label}" } else { name }
}

// Choosing what a list already shows is no change, but it's still a pick. The browser reports it
// as a click with a count of 0.
view SidePicker(when: When, shown: Pick) {
  <label role="presentation" on.click={if event.click_count == 0 { compared.keep(when) }}>
    {when.label}
    <select
      value={compared.picks.find(shown) else panic("a side that was picked is still on offer")}
      on.change={compared.pick(when, compared.picks[value])}
    >
      for i, pick in compared.picks key i { <option value={i}>{title(pick)}</option> }
    </select>
  </label>
}

fn side_for(pick: Pick) -> Side {
  Side.of(desk.takes.all[pick.number].analysis, desk.findings_by_take[pick.number], pick.device)
}

fn in_words(figure: Figure) -> Text {
  match figure {
    :size(pixels, _) => amount(:wobble, pixels)
    :share(share, _) => "{share.count} of {share.lines}"
    :nothing_to_measure => "Not measured"
    :too_short => "Too short"
    :may_be_hidden => "May be hidden"
    :no_pressure => "No pressure"
  }
}

fn explained(doubt: Doubt, titles: [Text]) -> Text {
  match doubt {
    :hidden_tremor(when) => "The jitter in “{titles[Int(when)]}” may hide a tremor."
    :hidden_hooks(when) => "The jitter in “{titles[Int(when)]}” may hide hooks."
    :whole_steps =>
      "Both sides move in whole steps, so their jitter may differ just from how you drew."
  }
}

view Changes(before: Side, after: Side, titles: List<Text>) {
  live columns = [
    data_table.column("trouble", "Trouble", sortable: false),
    data_table.column("before", "Before", sortable: false),
    data_table.column("after", "After", sortable: false),
    data_table.column("change", "Change", sortable: false),
  ]
  live rows = Trouble.all.map(trouble => Row {
    trouble: trouble.label,
    before: in_words(before.figure(trouble)),
    after: in_words(after.figure(trouble)),
    change: change_in(trouble, before, after),
  })

  live table = data_table.table(@rows, row => row.trouble, @columns)

  <data_table.Table table={@table} label="Changes" cards={false} class="changes">
    view cell(row, field) {
      if field == "change" {
        <span class="change {row.change.name}">{row.change.label}</span>
      } else {
        "{@table.cell_text(row, field)}"
      }
    }
  </data_table.Table>
  for trouble in Trouble.all {
    doubt = doubt_about(trouble, before, after) else continue
    <p class="doubt">{explained(doubt, titles)}</p>
  }
  <p class="note">"Hooks, dropouts and ceilings are counted in lines. Less is better."</p>
}

fn advice_in_brief(outcomes: [Outcome]) -> Text {
  advice = advice_for(outcomes) else return "Nothing to measure"
  match advice {
    :too_short => "Too short to measure"
    :already_steady => "None needed, so no lag"
    :steadied_by(level) => setting_and_lag(outcomes[level])
    :at_least(level) => "At least {setting_and_lag(outcomes[level])}"
    :never_steady => "No setting is enough"
  }
}

fn setting_and_lag(outcome: Outcome) -> Text {
  "{outcome.window_ms} ms, with {lag(outcome)} of lag"
}

view Advised(when: When, pick: Pick) {
  live outcomes = device_outcomes(desk.takes.all[pick.number].analysis, pick.device)

  <dl class="advised">
    <dt>"{when.label}: advised smoothing"</dt>
    <dd>{advice_in_brief(@outcomes)}</dd>
  </dl>
}
