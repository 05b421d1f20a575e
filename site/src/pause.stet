// The pause, with a larger chart and the help.
import widgets/dialog
import widgets/shortcuts
import ./charts { ChartKey, ProgressChart }
import ./commands
import ./game
import ./presses
import ./screens
import ./sounds

pub view PauseDialog() {
  <dialog.Dialog
    class="pause"
    aria-label="Paused"
    on.close={screens.resume()}
    on.keydown={press(event)}
  >
    <div class="help">
      <h2>"Paused"</h2>
      <div class="row">
        <button class="primary" autofocus on.click={screens.resume()}>"Carry on"</button>
        <button on.click={game.set_sail()}>"Start over"</button>
        <button on.click={game.show_title(game.voyage.contract)}>"Give up"</button>
        <label class="end">
          <input
            type="checkbox"
            role="switch"
            checked={not sounds.is_muted}
            on.change={sounds.toggle_mute()}
          />
          "Sound"
        </label>
      </div>
      <ul>
        <li>
          <b>"Steer"</b>
          " by pressing on the sea, or by holding ← or →. The tug keeps its course when you let go."
        </li>
        <li>
          <b>"Circle the berg"</b>
          " to make fast. She swings to lead with the side where you closed the circle, and tows fastest narrow end first."
        </li>
        <li>
          <b>"Turn early."</b>
          " She follows the deep currents, and takes hours to answer the cable."
        </li>
        <li>
          <b>"Plan"</b>
          " once the line is fast. Press on her track to add an order, drag its arrow, and see what she'll do. At sea each order is carried out on its hour. A roll or casting off cancels the plan, and so does Stop in a warning's last two hours."
        </li>
        <li>
          <b>"Skip"</b>
          " to the next order, or twelve hours if there's none. It saves only the wait, and never skips her rocking."
        </li>
        <li>
          <b>"When she rocks,"</b>
          " she'll roll in seven hours. Tow on, or turn away if she's aground or heading for a shore. Stop the engine for the last two hours, and less will break off."
        </li>
      </ul>
      <shortcuts.Sheet class="wide-only" commands={commands.commands}/>
    </div>
    <figure><ProgressChart id="pause-chart"/><ChartKey/></figure>
  </dialog.Dialog>
}

// A dialog keeps its keys from the rest of the page.
fn press(event: KeyEvent) {
  match presses.key_in_dialog(event) {
    "p" => screens.resume()
    "m" => sounds.toggle_mute()
    else => {}
  }
}
