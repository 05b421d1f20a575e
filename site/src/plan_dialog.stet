// The dialog in which the tow is planned, with the clock stopped. Its state is in planning.stet.
import widgets/dialog
import ./game
import ./orders { Orders }
import ./outcome { Mishaps, Outcome }
import ./plan_chart { PlanChart }
import ./planning
import ./presses
import ./words

pub view PlanDialog() {
  <dialog.Dialog
    class="planner"
    aria-label="The plan"
    on.close={planning.close()}
    on.keydown={press(event)}
  >
    <header>
      <h2>"Plan"</h2>
      <small id="planned-at">{words.time(game.voyage.minutes)}</small>
      <button class="primary" autofocus on.click={planning.close()}>"Carry on"</button>
    </header>
    <Outcome class="outcome" trial={planning.trial}/>
    <div class="desk">
      <div class="side">
        <Orders/>
        <Mishaps trial={planning.trial}/>
      </div>
      if not planning.reasons.is_empty() {
        <p id="refusal" class="alert danger" role="alert">{planning.reasons.join(" ")}</p>
      }
    </div>
    <PlanChart class="plot"/>
  </dialog.Dialog>
}

// A dialog keeps its keys from the rest of the page.
fn press(event: KeyEvent) {
  if presses.key_in_dialog(event) == "l" and not event.in_text_field { planning.close() }
}
