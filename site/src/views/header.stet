// The bar along the top, which chooses, opens and saves sessions.
import icons { Icon }
import uploads
import widgets/menus
import ../samples/examples { Example }
import ../state/desk { Source }
import ../state/files
import ../state/recorder
import ./help { Help }

pub view Header() {
  var shows_help = false

  <header class="bar">
    <h1><Icon name={icons.pen_tool}/>"Pen Stroke Viewer"</h1>
    <div class="sessions"><SessionMenu/></div>
    if not desk.all_drawn.strokes.is_empty() { <p class="facts wide-only">{facts()}</p> }
    <uploads.FileButton
      class="ghost end"
      accept=".json,application/json"
      multiple={false}
      on.files={if value.first() is some(file) { files.open_session(file) }}
    >
      <Icon name={icons.folder_open}/><span class="word">"Open"</span>
    </uploads.FileButton>
    <button
      class="ghost"
      disabled={desk.all_drawn.strokes.is_empty() and recorder.wet is none}
      on.click={files.save_session()}
    >
      <Icon name={icons.download}/><span class="word">"Save"</span>
    </button>
    <button class="ghost icon" aria-label="Help" data-tip="Help" on.click={@shows_help = true}>
      <Icon name={icons.circle_question_mark}/>
    </button>
    if @shows_help { <Help on.close={@shows_help = false}/> }
  </header>
}

fn title(source: Source) -> Text {
  match source {
    :sheet => "Your sheet"
    :example(example) => "Sample: {example.title}"
    :file(name) => name
  }
}

view SessionMenu() {
  <menus.Menu id="sessions" popup_label="Sessions">
    view label() {
      <span class="title">{title(desk.source)}</span><Icon name={icons.chevron_down}/>
    }
    <menus.RadioItem checked={desk.source == :sheet} on.click={desk.start_drawing()}>
      "Your sheet"
    </menus.RadioItem>
    <hr/>
    for example in Example.all {
      <menus.RadioItem
        checked={desk.source == :example(example)}
        on.click={desk.open_example(example)}
      >
        {title(:example(example))}
      </menus.RadioItem>
    }
  </menus.Menu>
}

fn facts() -> Text {
  recording = desk.all_drawn
  counts = "{recording.strokes.size.with_noun("stroke", "strokes")}, {recording.sample_count().with_noun("sample", "samples")}"
  rate = recording.samples_a_second() else return counts
  "{counts}, {rate} a second"
}
