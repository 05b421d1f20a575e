import ../rules/plan { straight_route }
import ../rules/trial { trial_of }

test "each outline is labeled with its hour and its weight, and each mishap with its name" {
  expect captions_of(trial_of(straight_route(:cold_river, 1, 10), [])).last()?.text
    == "+48 h: 9.8 Mt"

  trial = trial_of(straight_route(:cold_river, 3, 0), [])
  captions = captions_of(trial)
  expect captions.map(it => it.text) == [
    "Rocks",
    "Rolls",
    "+12 h: {words.millions(trial.track[12].tons)} Mt",
    "+24 h: {words.millions(trial.track[24].tons)} Mt",
  ]

  expect captions.map(it => it.place) == [
    trial.entries[0].place,
    trial.end.tow.berg.position,
    trial.track[12].place,
    trial.track[24].place,
  ]
}
