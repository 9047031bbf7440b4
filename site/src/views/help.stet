// What the page looks for, and its keys.
import widgets/dialog
import widgets/shortcuts
import ../rules/findings { Kind }
import ../state/commands
import ./finding_marks { KindIcon }

table meaning(kind: Kind) -> Str {
  :hook    => "A straight line turns by 50° or more, for 4 to 25 px, in its last 120 ms, and for longer than the device's jitter could make it seem to."
  :ceiling => "Pressure stays at the most that the pen reports for 60 ms or more, so the line swells to a blob. A device without pressure never gets one."
  :dropout => "The ink breaks for 80 ms at most, and then goes on within 35° of the same direction. Hatching doesn't count."
}

pub view Help(on.close) {
  <dialog.Dialog class="help" aria-label="Help" on.close={on.close()}>
    <div class="parts">
      <div>
        <h2>"What it looks for"</h2>
        for kind in Kind.all {
          <h3 class={kind.name}><KindIcon kind={kind}/>{kind.label}</h3>
          <p>{meaning(kind)}</p>
        }
        <h3>"Wobble"</h3>
        <p>
          "How far the line strays from its own smooth course, leaving out corners. Slow waves are a hand's "
          "tremor. Noise from one sample to the next is the device's jitter, and so are a mouse's stair-steps. "
          "Under 0.2 px counts as steady. If one is so large that it may hide the other, the diagnosis says so."
        </p>
        <p class="aside">
          "The paper is 1000 px wide, whatever size it shows at. A rest longer than 0.6 s is shortened to that. "
          "The sample sessions are simulated, and nothing that you draw leaves this browser."
        </p>
      </div>
      <div><h2>"Keys"</h2><shortcuts.Sheet commands={commands.commands}/></div>
    </div>
    <footer><button on.click={on.close()}>"Close"</button></footer>
  </dialog.Dialog>
}
