import ./plan { order_for, plan_of, straight_route }
import ./trial { Trial }
import ./voyage { sail_until }

test "the berg goes where the forecast said, through a hard turn" {
  var voyage = sail_until(:cold_river, [], it => it.minutes == 20 * 60)
  helm = Helm { course: 0.2, power: 1.0 }
  track = forecast(voyage, helm).track
  expect track.size == 19 and track[0].distance_to(track[18]) > 400.0
  for expected in track {
    expect voyage.tow.berg.position.distance_to(expected) < 25.0
    for _ in 0..60 { voyage.advance(helm) }
  }
}

test "a grounding is forecast to within one of the forecast's six-minute steps" {
  // The first skerry lies dead ahead.
  var voyage = sail_until(:teeth, [], it => it.tow.berg.position.y < 5000.0)
  helm = Helm {
    course: (Vector { x: 1130.0, y: 4350.0 } - voyage.tow.berg.position).angle(),
    power: 1.0,
  }

  ahead = forecast(voyage, helm)
  began = voyage.minutes
  while not voyage.is_aground { voyage.advance(helm) }
  expect ahead.minutes_to_grounding is some(minutes)
    and (voyage.minutes - began - minutes).abs() <= 6
}

test "the forecast follows the orders, so a turn that's planned in the Teeth clears its warning" {
  voyage = straight_route(:teeth, 1, 10, minute: each(0, 1, 5, 59))
  plan = plan_of(voyage, [
    order_for(1, 12, 90),
    order_for(1, 20, 45, engine: :half),
    order_for(2, 0, 10),
  ])
  expect forecast(voyage, plan.helm()).minutes_to_grounding is not none

  planned = forecast(voyage, plan.helm(), orders: plan.orders)
  expect planned.minutes_to_grounding is none and planned.track.size == 19
  expect planned.track[12].x > forecast(voyage, plan.helm()).track[12].x + 150.0
  expect planned.track[12].distance_to(Trial(voyage, plan).stamps[0].place) < 10.0
}

test "an order that leads onto a shore brings a warning before it's due" {
  voyage = straight_route(:teeth, 1, 10)
  var plan = plan_of(voyage, [order_for(1, 12, 0)])
  expect plan.set_course(90) is none
  expect forecast(voyage, plan.helm()).minutes_to_grounding is none

  struck = Trial(voyage, plan).entries[0]
  expect struck.event == :grounded
  expect forecast(voyage, plan.helm(), orders: plan.orders).minutes_to_grounding is some(minutes)
    and (struck.minutes - voyage.minutes - minutes).abs() <= 12
}

test "with just the two turns that miss the skerries, the forecast goes east and doesn't ground" {
  voyage = straight_route(:teeth, 1, 10)
  plan = plan_of(voyage, [order_for(1, 12, 90), order_for(2, 0, 10)])
  planned = forecast(voyage, plan.helm(), orders: plan.orders)
  expect planned.minutes_to_grounding is none
  expect planned.track[14].x > forecast(voyage, plan.helm()).track[12].x + 200.0
}
