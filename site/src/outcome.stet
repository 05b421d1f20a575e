// What the trial found, in words.
import ./rules/logbook { Event }
import ./rules/trial { Trial }
import ./words

pub view Outcome(trial: Trial, ...p) {
  <p role="status" ...>
    <span id="ending">{ending(trial)}</span>
    <b id="figures">{figures(trial)}</b>
  </p>
}

pub view Mishaps(trial: Trial) {
  <ul id="mishaps" aria-label="Along the way">
    for at, line in mishaps(trial) key at { <li>{line}</li> }
    if trial.entries.is_empty() {
      <li class="clear">"She doesn't ground, start to rock or roll."</li>
    }
  </ul>
}

fn ending(trial: Trial) -> Text {
  time = words.time(trial.end.minutes)
  match trial.end.status {
    :delivered => "She's delivered on {time}"
    :lost => "She goes to pieces on {time}"
    :underway if trial.end.ice.balance is :rolling(_) => "The trial ends at her roll on {time}"
    :underway => "The trial ends on {time}"
  }
}

fn figures(trial: Trial) -> Text {
  ice = trial.end.ice
  match trial.end.status {
    :delivered => {
      stars = trial.end.contract.stars_for(ice.delivered)
      "{words.tons(ice.delivered)}, for {stars.with_noun("star")}"
    }
    :lost => "Nothing is delivered"
    :underway => "{words.tons(ice.afloat())}, {ice.shape.stability()}% stability"
  }
}

fn mishaps(trial: Trial) -> List<Text> {
  trial.entries.filter_map(entry => "{words.time(entry.minutes)}: {try happening(entry.event)}")
}

fn happening(event: Event) -> Text? {
  match event {
    :grounded => "she grounds."
    :began_rocking => "she starts to rock."
    :rolled(tons_lost) => "she rolls, and {words.tons(tons_lost)} breaks off."
    :made_fast | :cast_off => none
  }
}
