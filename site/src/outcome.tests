import ./rules/pilot
import ./rules/plan { Plan, straight_route }
import ./rules/trial { trial_of }
import ./rules/tug { Helm }
import ./rules/voyage { Voyage }

fn in_words(trial: Trial) -> List<Text> { [ending(trial), figures(trial)] + mishaps(trial) }

test "the words give a trial's end, and each grounding, warning and roll to the minute" {
  expect in_words(trial_of(straight_route(:cold_river, 1, 10), []))
    == ["The trial ends on Day 3, 10:00", "9,868,682 t, 19% stability"]
  expect mishaps(trial_of(straight_route(:teeth, 1, 10), []))
    == ["Day 2, 00:01: she grounds.", "Day 3, 00:02: she grounds."]
  expect in_words(trial_of(straight_route(:cold_river, 3, 0), [])) == [
    "The trial ends at her roll on Day 4, 02:21",
    "7,809,493 t, 100% stability",
    "Day 3, 19:21: she starts to rock.",
    "Day 4, 02:21: she rolls, and 867,859 t breaks off.",
  ]

  expect in_words(trial_of(straight_route(:cold_river, 5, 4), []))
    == ["She's delivered on Day 5, 20:39", "6,295,524 t, for 1 star"]
}

test "a trial ends when she goes to pieces, and says so" {
  // The tug makes fast after each roll, but never tows her, so she melts away.
  var voyage = Voyage(:kettles), last_day = Voyage(:kettles)
  while voyage.status == :underway {
    if voyage.tow.line is :fast(_) {
      voyage.advance(Helm {})
    } else {
      voyage.advance(pilot.helm_for(voyage, []))
    }

    if voyage.status == :underway and voyage.minutes % 1440 == 0 { last_day = voyage }
  }

  expect last_day.tow.line is :fast(_)
  trial = Trial(last_day, Plan())
  expect ending(trial) == "She goes to pieces on {words.time(voyage.minutes)}"
  expect figures(trial) == "Nothing is delivered" and trial.track.last()?.tons == 0
}
