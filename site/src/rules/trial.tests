import ./contract { Contract }
import ./logbook { Event }
import ./plan { Engine, Order, hour_of, minute_of, order_for, plan_of, straight_route }
import ./tug { Helm }
import ./vector { north }
import ./voyage { sail_until }

pub fn trial_of(voyage: Voyage, orders: [Order]) -> Trial { Trial(voyage, plan_of(voyage, orders)) }

fn events_of(trial: Trial) -> List<(Int, Event)> {
  trial.entries.map(entry => (entry.minutes, entry.event))
}

test "three turns on the Cold River save over a million tons" {
  voyage = straight_route(:cold_river, 1, 10)
  straight = trial_of(voyage, [])
  expect straight.end.minutes == minute_of(3, 10, 0) and straight.entries == []
  expect straight.end.ice.afloat() == 9_868_682 and straight.end.ice.shape.stability() == 19

  turned = trial_of(voyage, [order_for(2, 18, 315), order_for(1, 12, 60), order_for(2, 2, 0)])
  expect turned.end.ice.afloat() == 11_004_904 and turned.end.ice.shape.stability() == 78
  expect turned.reached.size == 3
  expect turned.stamps.map(stamp => stamp.minutes / 60) == [22, 34, 46, 58]
  expect voyage.minutes == 600 and voyage.ice.afloat() == 11_891_587
}

test "two turns in the Teeth miss both groundings" {
  voyage = straight_route(:teeth, 1, 10)
  straight = trial_of(voyage, [])
  expect events_of(straight).filter(it => it.1 == :grounded).map(it => it.0)
    == [minute_of(2, 0, 1), minute_of(3, 0, 2)]
  expect straight.end.ice.afloat() == 6_865_080

  turned = trial_of(voyage, [order_for(1, 12, 90), order_for(2, 0, 10)])
  expect turned.entries == [] and turned.end.ice.afloat() == 7_874_726
}

test "a trial ends at a roll, which costs less after a Stop, and doesn't reach a later order" {
  voyage = straight_route(:cold_river, 3, 0)
  (rocks, rolls) = (minute_of(3, 19, 21), minute_of(4, 2, 21))
  hauled = trial_of(voyage, [])
  expect events_of(hauled) == [(rocks, :began_rocking), (rolls, :rolled(867_859))]
  expect hauled.end.minutes == rolls and hauled.track.last()?.minutes == rolls

  eased = trial_of(voyage, [order_for(4, 2, 0, engine: :stop), order_for(4, 6, 0)])
  expect events_of(eased) == [(rocks, :began_rocking), (rolls, :rolled(260_357))]
  expect eased.reached.size == 1
}

test "a trial ends at a delivery, and still has her outline there" {
  trial = trial_of(straight_route(:cold_river, 5, 4), [order_for(5, 21, 0)])
  expect trial.end.status == :delivered and trial.end.minutes == minute_of(5, 20, 39)
  expect trial.end.ice.delivered == 6_295_524 and trial.reached.size == 0

  last = trial.track[trial.track.size - 1]
  expect last.tons == 6_295_524 and last.outline.all(corner => corner.length() > 30.0)
}

test "an order for the trial's last minute is reached" {
  trial = trial_of(straight_route(:cold_river, 1, 10), [order_for(3, 10, 90)])
  expect trial.reached.size == 1 and trial.track.size == 49
}

test "a trial that begins in the middle of a scrape marks the next blow" {
  struck = straight_route(:teeth, 2, 2)
  var voyage = copy struck
  voyage.advance(Helm { power: 1.0 })
  while not voyage.is_aground { voyage.advance(Helm { power: 1.0 }) }
  expect struck.was_aground_within(120) and voyage.minutes < struck.minutes + 120
  expect events_of(trial_of(struck, [])).first() == (voyage.minutes, :grounded)
}

// Sails a plan by hand, without a Plan or a Trial, and gives the voyage at every minute.
fn sailed_by_hand(start: Voyage, orders: [Order]) -> List<Voyage> {
  var voyage = copy start, helm = Helm { course: north, power: 1.0 }
  var minutes: List<Voyage> = [start]
  while minutes.size <= 48 * 60 and voyage.status == :underway and voyage.tow.line is :fast(_) {
    for order in orders {
      if order.hour * 60 == voyage.minutes {
        helm = Helm { course: north + F64(order.degrees).to_radians(), power: order.engine.power }
      }
    }

    voyage.advance(helm)
    minutes.push(voyage)
  }

  minutes
}

type Wishes = List<(u8, u16, Engine)> where it.size <= 8

test "whatever the plan, all that the trial shows is what a hand on the wheel would bring about" (
  contract: Contract,
  delay: u16,
  wishes: Wishes,
) {
  set_time_limit(120s)
  start = sail_until(contract, [], it => it.minutes >= delay % 6000 and it.tow.line is :fast(_))
  var plan = plan_of(start, [])
  for (ahead, degrees, engine) in wishes {
    _ = plan.add(
      Order { hour: start.minutes / 60 + ahead % 49, degrees: degrees % 360, engine },
      start,
    )
  }

  trial = Trial(start, plan)
  sailed = sailed_by_hand(start, plan.orders)
  end = sailed[sailed.size - 1]
  expect trial.end == end
  expect trial.track.map(it => it.minutes) == sailed
    .map(it => it.minutes)
    .filter(it => it % 60 == 0 or it == start.minutes or it == end.minutes)
  expect trial.stamps.map(it => it.minutes - start.minutes)
    == [720, 1440, 2160, 2880].filter(it => it < sailed.size)
  for seen in trial.track + trial.stamps {
    then = sailed[seen.minutes - start.minutes]
    expect seen.place == then.tow.berg.position
    expect seen.tons == then.ice.starting_tons - then.ice.melted - then.ice.broken_off
    expect then.status != :underway or seen.outline == outline(then.ice.shape, then.tow.berg.angle)
  }

  // Each entry is so, and no blow goes by unless she was marked aground and hasn't floated since.
  var expected = List<(Int, Event)>(), last_blow: Int? = none
  for at in 1..sailed.size {
    (was, now) = (sailed[at - 1], sailed[at])
    if now.ice.rolls > was.ice.rolls {
      expected.push((now.minutes, :rolled(now.ice.broken_off - was.ice.broken_off)))
    }

    if now.ice.balance == :rocking(0) { expected.push((now.minutes, :began_rocking)) }
    if now.is_aground {
      if not (last_blow is some(blow) and at - blow <= 360) {
        expected.push((now.minutes, :grounded))
      }

      last_blow = at
    }
  }

  expect events_of(trial) == expected

  is_cut_short = end.status != :underway or end.ice.rolls > start.ice.rolls
  last_minute = if is_cut_short { end.minutes - 1 } else { end.minutes }
  expect trial.reached == plan.orders
    .filter(order => order.hour * 60 <= last_minute)
    .map(order => (order, sailed[order.hour * 60 - start.minutes].tow.berg.position))
}
