import ./voyage { sail_until }

test "the berg goes where the forecast said, through a hard turn" {
  var voyage = sail_until(:cold_river, [], it => it.minutes == 20 * 60)
  helm = Helm { course: 0.2, power: 1.0 }
  track = forecast(voyage, helm).track
  expect track.size == 19 and track[0].distance_to(track[18]) > 400.0
  for expected in track {
    expect voyage.tow.berg.position.distance_to(expected) < 25.0
    for _ in 0..60 { voyage.advance(helm) }
  }
}

test "a grounding is forecast to within one of the forecast's six-minute steps" {
  // The first skerry lies dead ahead.
  var voyage = sail_until(:teeth, [], it => it.tow.berg.position.y < 5000.0)
  helm = Helm {
    course: (Vector { x: 1130.0, y: 4350.0 } - voyage.tow.berg.position).angle(),
    power: 1.0,
  }

  ahead = forecast(voyage, helm)
  began = voyage.minutes
  while not voyage.is_aground { voyage.advance(helm) }
  expect ahead.minutes_to_grounding is some(minutes)
    and (voyage.minutes - began - minutes).abs() <= 6
}
