// The large chart on which the tow is planned, with the clock stopped.
import browser
import widgets/dialog
import widgets/shortcuts
import ./game
import ./orders { Orders }
import ./outcome { Mishaps, Outcome }
import ./plan_chart { PlanChart }
import ./planning
import ./words

pub view Planner() {
  <dialog.Dialog class="planner" aria-label="The plan" on.close={close()} on.keydown={press(event)}>
    <header>
      <h2>"Plan"</h2>
      <small id="planned-at">{words.time(game.voyage.minutes)}</small>
      <button class="primary" autofocus on.click={close()}>"Carry on"</button>
    </header>
    <Outcome class="outcome" trial={planning.trial}/>
    <div class="desk">
      <div class="side">
        <Orders/>
        <Mishaps trial={planning.trial}/>
      </div>
      if not planning.reasons.is_empty() {
        <p id="refusal" class="alert danger" role="alert">{planning.reasons.join(" ")}</p>
      }
    </div>
    <PlanChart class="plot"/>
  </dialog.Dialog>
}

// A field hands over what has been typed only as it's left, and Escape doesn't leave it.
action close() {
  skip if running

  if document.active_element?.as<HTMLInputElement>() is some(field) {
    field.blur()
    field.focus()
    await next_draw()
  }

  planning.close()
}

// A dialog keeps its keys from the rest of the page.
fn press(event: KeyEvent) {
  match shortcuts.keys_of(event) else "" {
    // A repeat of the Escape that had a course refused would close the plan over the reason.
    "escape" if event.repeat => event.prevent_default()
    "l" if not event.repeat and not event.in_text_field => close()
    else => {}
  }
}
