import ../rules/contract { Contract }
import ../rules/plan { order_for, plan_of, straight_route }
import ../rules/trial { trial_of }

test "each outline is labeled with its hour and its weight, and each mishap with its name" {
  expect captions_of(trial_of(straight_route(:cold_river, 1, 10), [])).last()?.text
    == "+48 h: 9.8 Mt"

  trial = trial_of(straight_route(:cold_river, 3, 0), [])
  captions = captions_of(trial)
  expect captions.map(it => it.text) == [
    "Rocks",
    "Rolls",
    "+12 h: {words.millions(trial.track[12].tons)} Mt",
    "+24 h: {words.millions(trial.track[24].tons)} Mt",
  ]

  expect captions.map(it => it.place) == [
    trial.entries[0].place,
    trial.end.tow.berg.position,
    trial.track[12].place,
    trial.track[24].place,
  ]
}

test "on a small phone, every label of a crowded trial is in the frame" {
  voyage = straight_route(each(Contract.cold_river, :kettles, :teeth), 1, 10)
  plan = plan_of(voyage, List.filled_by(8, at => order_for(2, 3 * at, 45 * (at % 3))))
  trial = Trial(voyage, plan)
  size = each(
    Vector { x: 344.0, y: 298.0 },
    Vector { x: 210.0, y: 262.0 },
    Vector { x: 344.0, y: 271.0 },
    Vector { x: 210.0, y: 234.0 },
  )
  loupe = Loupe.framing(trial.track.map(seen => seen.place), size)
  for due in letter(
    loupe,
    trial,
    arrows_of(loupe.sheet(), plan, trial),
    captions_of(trial),
  ).labels {
    (least, most) = (due.patch.center - due.patch.half, due.patch.center + due.patch.half)
    expect least.x >= 0.0 and least.y >= 0.0 and most.x <= size.x and most.y <= size.y
  }
}
