import ./contract { Contract }
import ./vector { compass_degrees }
import ./voyage { sail_until }

pub fn hour_of(day: Int, hour: Int) -> Int { (day - 1) * 24 + hour }
pub fn minute_of(day: Int, hour: Int, minute: Int) -> Int { hour_of(day, hour) * 60 + minute }

pub fn order_for(day: Int, hour: Int, degrees: Int, engine: Engine = :full) -> Order {
  Order { hour: hour_of(day, hour), degrees, engine }
}

// Where the pilot's straight route is at this time.
pub fn straight_route(contract: Contract, day: Int, hour: Int, minute: Int = 0) -> Voyage {
  sail_until(contract, [], it => it.minutes == minute_of(day, hour, minute))
}

// Due north at full power, and then these orders.
pub fn plan_of(voyage: Voyage, orders: [Order]) -> Plan {
  var plan = Plan { engine: :full }
  for order in orders { expect plan.add(order, voyage) is none }
  plan
}

test "orders are listed by time, however they're given and moved" {
  voyage = straight_route(:cold_river, 1, 10)
  var plan = plan_of(voyage, [order_for(2, 18, 315), order_for(1, 12, 60), order_for(2, 2, 0)])
  expect plan.orders == [order_for(1, 12, 60), order_for(2, 2, 0), order_for(2, 18, 315)]

  expect plan.change(12, order_for(2, 3, 359, engine: :half), voyage) is none
  plan.remove(hour_of(2, 18))
  expect plan.orders == [order_for(2, 2, 0), order_for(2, 3, 359, engine: :half)]
}

test "at 10:20, an hour that's past, too far or taken is refused, as is a course of 360" {
  voyage = straight_route(:cold_river, 1, 10, minute: 20)
  var plan = plan_of(voyage, [order_for(1, 11, 0), order_for(3, 10, 0)])
  before = copy plan
  expect plan.add(order_for(1, 10, 0), voyage) == some(:hour_is_past)
  expect plan.add(order_for(3, 11, 0), voyage) == some(:hour_is_too_far)
  expect plan.add(order_for(1, 11, 90), voyage) == some(:hour_is_taken)
  expect plan.change(hour_of(3, 10), order_for(1, 11, 0), voyage) == some(:hour_is_taken)
  for degrees in [360, -1] {
    expect plan.add(order_for(1, 12, degrees), voyage) == some(:no_such_course)
    expect plan.change(11, order_for(1, 11, degrees), voyage) == some(:no_such_course)
    expect plan.set_course(degrees) == some(:no_such_course)
  }

  expect plan == before
}

test "on the hour, that hour is past, and the one 48 hours ahead is the last" {
  voyage = straight_route(:cold_river, 1, 10)
  var plan = plan_of(voyage, [order_for(1, 11, 0), order_for(3, 10, 0)])
  expect plan.add(order_for(1, 10, 0), voyage) == some(:hour_is_past)
  expect plan.add(order_for(3, 11, 0), voyage) == some(:hour_is_too_far)
}

test "a ninth order is refused, but any of the eight can still be changed" {
  voyage = straight_route(:cold_river, 1, 10, minute: 20)
  var plan = plan_of(voyage, List.filled_by(8, at => order_for(2, at, 0)))
  before = copy plan
  expect plan.add(order_for(1, 12, 0), voyage) == some(:plan_is_full) and plan == before
  expect plan.change(hour_of(2, 7), order_for(1, 12, 5), voyage) is none
  expect plan.orders.size == 8 and plan.orders[0] == order_for(1, 12, 5)
}

test "a new order starts with the course and power that are then in force" {
  voyage = straight_route(:cold_river, 1, 10)
  var plan = plan_of(voyage, [order_for(1, 14, 60, engine: :half), order_for(2, 2, 300)])
  plan.course = course_of(20) + 0.001
  expect plan.order_at(13) == order_for(1, 13, 20)
  expect plan.order_at(25) == order_for(2, 1, 60, engine: :half)
  expect plan.order_at(27) == order_for(2, 3, 300)
}

test "every course reads back from the compass as it was given" {
  for degrees in 0..360 { expect compass_degrees(course_of(degrees)) == degrees }
  expect course_of(0) == north and course_of(90).is_near(0.0, 1e-12)
}

// Sails on to this minute with the helm left alone, and returns whether orders were cancelled.
fn sail_on(edit voyage: Voyage, edit plan: Plan, minutes: Int, is_steering: Bool = false) -> Bool {
  var was_cancelled = false
  while voyage.minutes < minutes {
    voyage.advance(plan.helm())
    if plan.keep_up(voyage, is_steering) { was_cancelled = true }
  }

  was_cancelled
}

test "an order takes effect in the minute that its hour begins, and just once" {
  var voyage = straight_route(:cold_river, 1, 10)
  var plan = plan_of(voyage, [order_for(2, 18, 315), order_for(1, 12, 60), order_for(2, 2, 0)])
  expect not sail_on(edit voyage, edit plan, minute_of(1, 11, 59))
  expect plan.course == north and plan.orders.size == 3
  expect not sail_on(edit voyage, edit plan, minute_of(1, 12, 0))
  expect compass_degrees(plan.course) == 60 and plan.orders.size == 2

  var (slowed, slowly) = (copy voyage, copy plan)
  expect not slowly.ring(:half, slowed)
    and not sail_on(edit slowed, edit slowly, minute_of(2, 1, 59))
  expect slowly.engine == :half and slowly.orders.size == 2

  expect not sail_on(edit voyage, edit plan, minute_of(3, 10, 0))
  expect voyage.ice.afloat() == 11_004_904 and plan.orders == []
}

test "an order that falls due while the player steers sets only the power, and the next stands" {
  var voyage = straight_route(:cold_river, 1, 10)
  var plan = plan_of(voyage, [order_for(1, 12, 60, engine: :half), order_for(2, 2, 0)])
  expect not sail_on(edit voyage, edit plan, minute_of(1, 11, 50))
  plan.course = course_of(340)
  expect not sail_on(edit voyage, edit plan, minute_of(1, 12, 10), is_steering: true)
  expect not sail_on(edit voyage, edit plan, minute_of(2, 1, 59))
  expect plan.engine == :half and compass_degrees(plan.course) == 340

  if each(false, true) {
    voyage.cast_off()
    expect plan.keep_up(voyage, false) and plan.orders == [] and not plan.keep_up(voyage, false)
  } else {
    expect not sail_on(edit voyage, edit plan, minute_of(2, 2, 0))
    expect plan.engine == :full and plan.course == north
  }
}

test "a Stop that's planned cancels nothing, and the roll then cancels the order that's left" {
  var voyage = straight_route(:cold_river, 3, 0)
  var plan = plan_of(voyage, [order_for(4, 2, 0, engine: :stop), order_for(4, 6, 0)])
  expect not sail_on(edit voyage, edit plan, minute_of(4, 2, 20)) and plan.orders.size == 1
  expect sail_on(edit voyage, edit plan, minute_of(4, 2, 21)) and plan.orders == []
  expect voyage.ice.broken_off == 260_357 and plan.engine == :stop
}

test "a Stop by hand in the last two hours holds until the roll, and an earlier one doesn't" {
  // She rolls at 02:21.
  (stopped_at, holds) = each(
    (minute_of(4, 1, 0), true),
    (minute_of(4, 0, 21), true),
    (minute_of(4, 0, 20), false),
    (minute_of(3, 22, 0), false),
  )

  var voyage = straight_route(:cold_river, 3, 0)
  var plan = plan_of(voyage, [order_for(4, 2, 10)])
  expect not sail_on(edit voyage, edit plan, stopped_at)
  expect not plan.ring(:half, voyage) and plan.ring(:stop, voyage) == holds

  var pressed = copy plan
  pressed.get_under_way(voyage)
  expect pressed.engine == (if holds { :stop } else { :full })

  expect not sail_on(edit voyage, edit plan, minute_of(4, 2, 20))
  expect plan.engine == (if holds { :stop } else { :full })
  afloat = voyage.ice.afloat()
  expect not sail_on(edit voyage, edit plan, minute_of(4, 2, 21)) and voyage.ice.rolls == 1
  expect not holds or voyage.ice.broken_off == afloat * 3 / 100
}
