// Choosing, naming and starting takes.
import icons { Icon }
import widgets/dialog
import widgets/menus
import ../rules/takes { default_title, longest_name, name_from }
import ../state/desk

pub view TakeTools() {
  var is_renaming = false

  <div class="takes" role="group" aria-label="Takes">
    <menus.Menu id="takes" popup_label="Takes">
      view label() {
        <span class="title">{desk.takes.title(desk.chosen)}</span><Icon name={icons.chevron_down}/>
      }
      for number in 0..desk.takes.all.size {
        <menus.RadioItem checked={number == desk.chosen} on.click={desk.choose_take(number)}>
          {desk.takes.title(number)}
        </menus.RadioItem>
      }
    </menus.Menu>
    <button
      class="ghost icon"
      aria-label="Rename take"
      data-tip="Rename take"
      on.click={@is_renaming = true}
    >
      <Icon name={icons.text_cursor_input}/>
    </button>
    if desk.source == :sheet {
      <button class="ghost" disabled={not desk.can_start_take} on.click={desk.start_take()}>
        <Icon name={icons.plus}/>"New take"
      </button>
    }
    if @is_renaming { <Renaming on.close={@is_renaming = false}/> }
  </div>
}

view Renaming(on.close) {
  var typed: Text = desk.takes.all[desk.chosen].name
  live name = name_from(@typed)
  live default = default_title(desk.chosen)

  fn finish() {
    desk.rename_chosen(@name else return)
    on.close()
  }

  <dialog.Dialog aria-label="Rename take" on.close={on.close()}>
    <form on.submit={finish()}>
      <label>
        "Name"
        <input autofocus placeholder={@default} aria-invalid={@name is none} value={edit @typed}/>
      </label>
      <p role="status" class={if @name is none { "danger" } else { "muted" }}>
        if @name is none {
          "A name can have up to {longest_name} characters."
        } else {
          "Leave it blank to call it {@default}."
        }
      </p>
      <footer>
        <button type="button" on.click={on.close()}>"Cancel"</button>
        <button class="primary" disabled={@name is none}>"Rename"</button>
      </footer>
    </form>
  </dialog.Dialog>
}
