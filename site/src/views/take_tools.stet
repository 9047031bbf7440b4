// Choosing a take.
import icons { Icon }
import widgets/menus
import ../state/desk

pub view TakeTools() {
  <div class="takes" role="group" aria-label="Takes">
    <menus.Menu id="takes" popup_label="Takes">
      view label() {
        <span class="title">{desk.takes.title(desk.chosen)}</span><Icon name={icons.chevron_down}/>
      }
      for number in 0..desk.takes.all.size {
        <menus.RadioItem checked={number == desk.chosen} on.click={desk.choose_take(number)}>
          {desk.takes.title(number)}
        </menus.RadioItem>
      }
    </menus.Menu>
  </div>
}
