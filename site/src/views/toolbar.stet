// The tools above the paper.
import icons { Icon }
import widgets/dialog
import ../state/desk
import ../state/preview
import ../state/remover
import ./take_tools { TakeTools }

action ask_to_clear() {
  skip if running

  detail = "Its takes and their strokes can't be brought back, unless you've saved them."
  if await dialog.confirm(
    "Clear your sheet?",
    detail: detail,
    accept: "Clear it",
    is_destructive: true,
  ) {
    desk.clear_sheet()
  }
}

pub view Toolbar() {
  <div class="toolbar">
    if desk.source == :sheet {
      <div class="segmented" role="group" aria-label="Tool">
        <button aria-pressed={desk.is_drawing} on.click={desk.start_drawing()}>
          <Icon name={icons.pen_line}/>"Draw"
        </button>
        <button aria-pressed={not desk.is_drawing} on.click={desk.start_selecting()}>
          <Icon name={icons.mouse_pointer_2}/>"Select"
        </button>
      </div>
      <button
        class="ghost erase"
        disabled={not remover.can_remove}
        on.click={remover.ask_to_remove()}
      >
        <Icon name={icons.trash_2}/>"Remove"
      </button>
      <button
        class="ghost erase"
        disabled={desk.all_drawn.strokes.is_empty()}
        on.click={ask_to_clear()}
      >
        <Icon name={icons.eraser}/>"Clear"
      </button>
    } else {
      <button class="primary" on.click={desk.start_drawing()}>
        <Icon name={icons.pen_line}/>
        if desk.all_on_sheet.strokes.is_empty() { "Draw your own" } else { "Back to your sheet" }
      </button>
    }
    <TakeTools/>
    <p class="wide-only">
      <span>
        if desk.is_drawing {
          "Every sample is recorded. Choose Select to pick ink."
        } else {
          "Click a line, or drag a box round some ink, to find its trace."
        }
      </span>
    </p>
    if preview.is_on {
      <button
        class="previewing small end"
        aria-label="Turn off the preview"
        on.click={preview.set_level(0)}
      >
        "{preview.window_ms} ms preview"<Icon name={icons.x}/>
      </button>
    }
  </div>
}
