import ./contract { Contract }
import ./pilot
import ./plan { Engine, Order, minute_of, order_for, plan_of }
import ./trial { Trial }
import ./tug { Helm }
import ./vector { compass_degrees, north }

fn pilot_until(edit passage: Passage, is_done: fn(Voyage) -> Bool) {
  while passage.voyage.status == :underway and not is_done(passage.voyage) {
    _ = passage.advance(pilot.helm_for(passage.voyage, []))
  }
}

// Where the pilot's straight route is at this minute, with all that it has put on the charts.
fn straight_passage(contract: Contract, minutes: Int) -> Passage {
  var passage = Passage(contract)
  pilot_until(edit passage, it => it.minutes == minutes)
  passage
}

fn watch_until(edit passage: Passage, edit plan: Plan, minutes: Int) {
  while passage.voyage.minutes < minutes and passage.voyage.status == :underway {
    _ = passage.advance(plan.helm())
    _ = plan.keep_up(passage.voyage, false)
  }
}

fn time_and_tons(passage: Passage) -> (Int, Int) {
  (passage.voyage.minutes, passage.voyage.ice.afloat())
}

test "each skip lands on the next order, then twelve hours on, and the first trial holds" {
  var passage = straight_passage(:cold_river, minute_of(1, 10, 0))
  var plan =
    plan_of(passage.voyage, [order_for(1, 12, 60), order_for(2, 2, 0), order_for(2, 18, 315)])
  trial = Trial(passage.voyage, plan)

  expect skip_ahead(edit passage, edit plan)
    == Skip { minutes: 120, tons_lost: 24_034, was_aground: false, last_events: [] }
  expect time_and_tons(passage) == (minute_of(1, 12, 0), 11_867_553)
  expect compass_degrees(plan.course) == 60 and plan.orders.size == 2

  for (minute, tons, degrees, left) in [
    (minute_of(2, 2, 0), 11_646_104, 0, 1),
    (minute_of(2, 18, 0), 11_405_533, 315, 0),
    (minute_of(3, 6, 0), 11_115_536, 315, 0),
  ] {
    _ = skip_ahead(edit passage, edit plan)
    expect time_and_tons(passage) == (minute, tons)
    expect compass_degrees(plan.course) == degrees and plan.orders.size == left
  }

  watch_until(edit passage, edit plan, minute_of(3, 10, 0))
  expect passage.voyage.ice.afloat() == 11_004_904 and passage.voyage == trial.end
}

test "with no orders, the twelve hours are counted from the very minute" {
  var passage = straight_passage(:cold_river, minute_of(1, 10, 0))
  var plan = plan_of(passage.voyage, [])
  watch_until(edit passage, edit plan, minute_of(1, 10, 20))
  skipped = skip_ahead(edit passage, edit plan)
  expect time_and_tons(passage) == (minute_of(1, 22, 20), 11_683_125)
  expect (skipped.minutes, skipped.tons_lost) == (12 * 60, 204_595)
}

test "an order that's a minute away is skipped to, and sets the course and the power" {
  var passage = straight_passage(:cold_river, minute_of(1, 10, 0))
  var plan = plan_of(passage.voyage, [order_for(1, 12, 60, engine: :half)])
  watch_until(edit passage, edit plan, minute_of(1, 11, 59))
  skipped = skip_ahead(edit passage, edit plan)
  expect (skipped.minutes, skipped.tons_lost) == (1, 212)
  expect compass_degrees(plan.course) == 60 and plan.engine == :half and plan.orders == []
}

test "a skip through the Teeth pays for both groundings, and they stay on the chart" {
  var passage = straight_passage(:teeth, minute_of(1, 10, 0))
  var plan = plan_of(passage.voyage, [order_for(3, 10, 90, engine: :half)])
  expect skip_ahead(edit passage, edit plan)
    == Skip { minutes: 48 * 60, tons_lost: 2_048_748, was_aground: true, last_events: [] }
  expect time_and_tons(passage) == (minute_of(3, 10, 0), 6_865_080)
  expect (passage.voyage.ice.melted, passage.voyage.ice.broken_off) == (732_619, 1_402_301)

  pilot_until(edit passage, _ => false)
  expect passage.logbook.entries.filter(it => it.event == :grounded).map(it => it.minutes)[..2]
    == [minute_of(2, 0, 1), minute_of(3, 0, 2)]
}

test "a skip in the middle of a scrape says that she was aground, though the chart has no new cross" {
  var passage = straight_passage(:teeth, minute_of(2, 2, 0))
  var plan = plan_of(passage.voyage, [order_for(2, 4, 0)])
  entries = copy passage.logbook.entries
  expect skip_ahead(edit passage, edit plan).was_aground and passage.logbook.entries == entries
}

test "a delivery ends a skip in its own minute" {
  var passage = straight_passage(:cold_river, minute_of(5, 4, 0))
  var plan = plan_of(passage.voyage, [])
  _ = skip_ahead(edit passage, edit plan)
  expect time_and_tons(passage) == (minute_of(5, 16, 0), 6_366_834)

  _ = skip_ahead(edit passage, edit plan)
  expect passage.voyage.status == :delivered and passage.voyage.minutes == minute_of(5, 20, 39)
  expect passage.voyage.ice.delivered == 6_295_524 and Contract.cold_river.stars_for(6_295_524) == 1
  expect not passage.voyage.is_in_steady_tow()
}

test "a berg that goes to pieces ends a skip in that minute" {
  var passage = Passage(:teeth), plan = plan_of(passage.voyage, [])
  expect plan.set_course(180) is none
  var watched = copy passage, last_skip = 0
  while passage.voyage.status == :underway {
    pilot_until(edit passage, it => it.is_in_steady_tow())
    watched = copy passage
    last_skip = skip_ahead(edit passage, edit plan).minutes
  }

  watch_until(edit watched, edit plan, watched.voyage.minutes + 12 * 60)
  expect passage.voyage.status == :lost and 0 < last_skip < 12 * 60 and passage == watched
}

test "a skip stops as she starts to rock, and no other passes a minute of the warning" {
  var passage = straight_passage(:cold_river, minute_of(3, 0, 0))
  var plan = plan_of(passage.voyage, [order_for(4, 2, 0, engine: :stop), order_for(4, 6, 0)])
  skipped = skip_ahead(edit passage, edit plan)
  expect skipped.last_events == [:began_rocking]
  expect skipped.minutes_before_warning() == 19 * 60 + 20
  expect passage.voyage.minutes == minute_of(3, 19, 21) and plan.orders.size == 2

  // She rolls at 02:21, and the line is then off.
  for minute in minute_of(3, 19, 21)..minute_of(4, 5, 0) {
    watch_until(edit passage, edit plan, minute)
    expect skip_ahead(edit passage, edit plan).minutes == 0
  }

  expect passage.voyage.ice.broken_off == 260_357
}

test "nothing is skipped before the line is fast, or after casting off" {
  var passage = straight_passage(:cold_river, each(0, 120, 600)), plan = plan_of(passage.voyage, [])
  _ = passage.cast_off()
  before = copy passage
  expect not passage.voyage.is_in_steady_tow()
  expect skip_ahead(edit passage, edit plan).minutes == 0 and passage == before
}

type Wishes = List<(u8, u16, Engine)> where it.size <= 8

// The minutes that are watched before each skip.
type Waits = List<u8> where it.size <= 10

test "whatever the plan, skipping leaves all just as a hand on the wheel would" (
  contract: Contract,
  delay: u16,
  wishes: Wishes,
  waits: Waits,
) {
  set_time_limit(120s)
  var passage = straight_passage(contract, delay % 6000)
  pilot_until(edit passage, it => it.tow.line is :fast(_))
  var plan = plan_of(passage.voyage, [])
  for (ahead, degrees, engine) in wishes {
    hour = passage.voyage.minutes / 60 + ahead % 49
    _ = plan.add(Order { hour, degrees: degrees % 360, engine }, passage.voyage)
  }

  orders = copy plan.orders
  var by_hand = copy passage, helm = Helm { course: north, power: 1.0 }
  for wait in waits {
    watch_until(edit passage, edit plan, passage.voyage.minutes + wait)
    from = copy passage.voyage
    if not from.is_in_steady_tow() { return }
    skipped = skip_ahead(edit passage, edit plan)

    goal =
      orders.map(it => it.hour * 60).first_where(it => it > from.minutes) else (from.minutes + 720)
    var was_aground = false
    while by_hand.voyage.minutes < goal and by_hand.voyage.status == :underway {
      _ = by_hand.advance(helm)
      now = by_hand.voyage
      if orders.first_where(it => it.hour * 60 == now.minutes) is some(due) {
        helm = Helm { course: north + F64(due.degrees).to_radians(), power: due.engine.power }
      }

      if now.minutes > from.minutes and now.is_aground { was_aground = true }
      if now.minutes > from.minutes and now.ice.balance != :upright { break }
    }

    expect passage == by_hand and skipped.was_aground == was_aground
    if passage.voyage.status != :underway { return }
    expect skipped.tons_lost == from.ice.afloat() - by_hand.voyage.ice.afloat()
    expect plan.helm() == helm
      and plan.orders == orders.filter(it => it.hour * 60 > by_hand.voyage.minutes)
  }
}
