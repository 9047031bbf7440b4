// What the keyboard can do.
import widgets/shortcuts { Command, Keys }
import ./desk
import ./focus
import ./remover
import ./replay
import ./zoom

pub table Action   | keys: Keys  | label: Str {
  draw             | "d"         | "Draw on your sheet"
  select           | "s"         | "Select ink"
  next_finding     | "n"         | "Next finding"
  previous_finding | "p"         | "Previous finding"
  new_take         | "t"         | "New take"
  next_take        | "k"         | "Next take"
  previous_take    | "j"         | "Previous take"
  next_stroke      | "]"         | "Next stroke"
  previous_stroke  | "["         | "Previous stroke"
  next_sample      | "."         | "Next sample"
  previous_sample  | ","         | "Previous sample"
  start_selection  | "i"         | "Start the selection at this sample"
  end_selection    | "o"         | "End the selection at this sample"
  delete           | "delete"    | "Remove the selected strokes"
  backspace        | "backspace" | "Remove the selected strokes"
  zoom_in          | "plus"      | "Zoom in"
  zoom_out         | "-"         | "Zoom out"
  show_all         | "0"         | "Show the whole timeline"
  replay           | "r"         | "Replay, or stop"
  deselect         | "escape"    | "Select nothing"
}

pub const commands =
  Action.all.map(action => Command { id: action, label: action.label, keys: action.keys })

pub fn run(action: Action) {
  match action {
    :draw => desk.start_drawing()
    :select => desk.start_selecting()
    :next_finding => focus.step_finding(1)
    :previous_finding => focus.step_finding(-1)
    :new_take => desk.start_take()
    :next_take => desk.choose_take(min(desk.chosen + 1, desk.takes.newest()))
    :previous_take => desk.choose_take(max(desk.chosen - 1, 0))
    :next_stroke => focus.step_stroke(1)
    :previous_stroke => focus.step_stroke(-1)
    :next_sample => focus.step_sample(1)
    :previous_sample => focus.step_sample(-1)
    :start_selection => focus.start_at_cursor()
    :end_selection => focus.end_at_cursor()
    :delete | :backspace => remover.ask_to_remove()
    :zoom_in => zoom.zoom_by(2.0)
    :zoom_out => zoom.zoom_by(0.5)
    :show_all => zoom.show_all()
    :replay => replay.toggle()
    :deselect => focus.clear()
  }
}
