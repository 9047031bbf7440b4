// What the page looks for, and its keys.
import widgets/dialog
import widgets/shortcuts
import ../rules/findings { Kind }
import ../state/commands
import ./finding_marks { KindIcon }

table meaning(kind: Kind) -> Str {
  :hook    => "A straight line turns by 50° or more, for 4 to 25 px, in its last 120 ms, and for longer than the device's jitter could make it seem to. One can be missed after a very quick line, or if the pen rests on it."
  :ceiling => "Pressure stays at the most that the pen reports for 60 ms or more, so the line swells to a blob. A device without pressure never gets one."
  :dropout => "The ink breaks for 80 ms at most, and then goes on within 35° of the same direction. Hatching doesn't count."
}

pub view Help(on.close) {
  <dialog.Dialog class="help" aria-label="Help" on.close={on.close()}>
    <div class="parts">
      <div>
        // The focus would otherwise start on Close, and scroll past all of this.
        <h2 tabindex="-1" autofocus>"What it looks for"</h2>
        for kind in Kind.all {
          <h3 class={kind.name}><KindIcon kind={kind}/>{kind.label}</h3>
          <p>{meaning(kind)}</p>
        }
        <h3>"Wobble"</h3>
        <p>
          "How far the line strays from its own smooth course, leaving out corners. Waves that come 5 to 12 times a second are a hand's "
          "tremor, even violent ones, unless they're 25 px wide. Slower ones may be missed. A shake or noise of 2 px in a fifth of your ink is enough to be named. "
          "Noise, a hum of 20 or more a second, single samples thrown off the line and a mouse's stair-steps are the device's jitter. "
          "Under 0.2 px counts as steady. If one is so large that it may hide the other, the diagnosis says so."
        </p>
        <h3>"Short strokes"</h3>
        <p>
          "A stroke of under about a third of a second can hide a shake, unless it's very smooth or 150 px of it can be judged. "
          "So can one of up to 0.75 s that's mostly corners, or too fast to judge, however far it goes. "
          "If over a tenth of your ink is like that, the diagnosis says that it's too short to measure, and doesn't call your lines steady."
        </p>
        <h3>"Long, slow lines"</h3>
        <p>
          "These make up for short strokes. Each lasts a second or more, at an average of up to 300 px/s. "
          "Once 3 s of them could be measured, from the same device in the same take, you get an answer for your longer lines. "
          "Short strokes can then raise the tremor and the advised smoothing, but never lower them."
        </p>
        <h3>"How often"</h3>
        <p>
          "A line is a stroke, or several that dropouts join. One that stays within 10 px of its start only counts if it has a finding. "
          "A card says “Now and then” if each of its findings is in at most one line in twelve, and it names no tremor or jitter."
        </p>
        <h2 class="later">"A stroke that you didn't mean"</h2>
        <p>
          "On your sheet, select any part of it, in any take, and choose Remove. Every stroke with a selected sample goes, whole, and there's no undo. "
          "The timeline closes up, but never shortens a break within a take to under 81 ms, so a rest never becomes a dropout. An older take goes with its last stroke."
        </p>
      </div>
      <div>
        <h2>"Did my change help?"</h2>
        <h3>"Takes"</h3>
        <p>
          "Draw on your sheet, change one thing, choose New take, and draw again. You can have twelve takes, and rename each. "
          "Each is judged as if it were alone. Choose one by its name, or by starting a selection in its traces. "
          "The paper, Diagnosis, Findings, Smoothing and Replay are then about that take. Only the newest can be drawn on."
        </p>
        <h3>"Compare"</h3>
        <p>
          "Pick a before and an after. A side that you haven't picked never shows the same as the other. "
          "Tremor or jitter has changed if the larger is named on its card, and the smaller is at most three quarters of it. "
          "Findings have changed if the worse side has them in at least three lines, and the gap between the two shares of lines is too big for chance. "
          "More lines make a clearer answer."
        </p>
        <h3>"Can't tell"</h3>
        <p>
          "Tremor and jitter can't be compared if a side has nothing to measure, or one may be hidden there. Nor can tremor if its strokes are too short, and it has under 3 s of long, slow lines. "
          "Findings need three lines on each side. Ceilings need pressure too, and hooks need no more than 0.5 px of jitter."
        </p>
        <h3>"Hand or pen?"</h3>
        <p>
          "Three rules turn a Better or a Worse into Can't tell, and a sentence under the table then says why. "
          "Tremor can't be told if the smaller tremor plus that side's jitter is over three quarters of the larger. "
          "Jitter can't if most of each side's measured ink moves in whole steps, and neither has over half a step of jitter. "
          "Hooks can't if they'd go the opposite way to the jitter row."
        </p>
        <p class="aside">
          "The paper is 1000 px wide, whatever size it shows at. A rest longer than 0.6 s is shortened to that. "
          "The sample sessions are simulated, and nothing that you draw leaves this browser."
        </p>
      </div>
      <div><h2>"Keys"</h2><shortcuts.Sheet commands={commands.commands}/></div>
    </div>
    <footer><button on.click={on.close()}>"Close"</button></footer>
  </dialog.Dialog>
}
