// The bar along the top, which chooses the session.
import icons { Icon }
import widgets/menus
import ../samples/examples { Example }
import ../state/desk

pub view Header() {
  <header class="bar">
    <h1><Icon name={icons.pen_tool}/>"Pen Stroke Viewer"</h1>
    <menus.Menu id="sessions">
      view label() {
        "Sample: {desk.example.title}" <Icon name={icons.chevron_down}/>
      }
      for example in Example.all {
        <menus.RadioItem checked={desk.example == example} on.click={desk.open_example(example)}>
          {example.title}
        </menus.RadioItem>
      }
    </menus.Menu>
  </header>
}
