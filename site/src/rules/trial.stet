// What a plan will do, found by sailing a copy of the voyage.
import ./berg { outline }
import ./logbook { Entry, events_between }
import ./plan { Order, Plan, is_helm_at, is_rest_of, planning_hours }
import ./shape { Shape }
import ./vector { Vector }
import ./voyage { Voyage }

const stamp_minutes = 12 * 60

// The berg as she'll be at one minute. `outline` is measured from `place`, and is at its true size.
pub data Sighting { minutes: Int, place: Vector, outline: List<Vector>, tons: Int }

// `track` has her now, as each hour begins, and at the end, and `stamps` every twelve hours from
// now. `end` is the voyage as the trial leaves it, and `reached` has each order that it carried
// out, with where she then was.
pub data Trial {
  track: List<Sighting>,
  stamps: List<Sighting>,
  entries: List<Entry>,
  end: Voyage,
  reached: List<(Order, Vector)>,
}

pub fn Trial.new(start: Voyage, plan: Plan) -> Trial {
  // Each minute is one of the voyage's own, under the helm that the plan gives that minute.
  spec is_fresh = start.tow.line is :fast(_)
    and every order in plan.orders { start.minutes < order.hour * 60 }
  claim before Voyage.advance(voyage, helm) {
    not is_fresh or is_helm_at(helm, plan, voyage.minutes)
  }

  // It runs for 48 hours, or until she rolls, is delivered or goes to pieces.
  claim start.minutes <= result.end.minutes <= start.minutes + 48 * 60
  claim result.end.minutes == start.minutes + 48 * 60
    or result.end.ice.rolls > start.ice.rolls
    or result.end.status != :underway
  claim before Voyage.advance(voyage, _) {
    voyage.status == :underway and voyage.ice.rolls == start.ice.rolls
  }

  // It reaches the orders in turn, and leaves out none that's due before its end.
  claim if is_fresh {
    result.reached.size <= plan.orders.size and every at, order in plan.orders {
      if at < result.reached.size {
        result.reached[at].0 == order and order.hour * 60 <= result.end.minutes
      } else {
        order.hour * 60 >= result.end.minutes
      }
    }
  }

  // Wherever it shows her, that's her place and her weight after one of those minutes.
  claim every seen in result.stamps {
    any Voyage.advance(then, _) returned _ { is_true_of(seen, then) }
  }

  claim every seen in result.track {
    is_true_of(seen, start) or any Voyage.advance(then, _) returned _ { is_true_of(seen, then) }
  }

  var voyage = copy start, left = copy plan, reached = List<(Order, Vector)>()
  var track: List<Sighting> = [sighting(start, start.ice.shape)]
  var stamps = List<Sighting>(), entries = List<Entry>()
  while not is_over(voyage, start) {
    invariant if is_fresh and voyage.status == :underway and voyage.ice.rolls == start.ice.rolls {
      voyage.tow.line is :fast(_) and is_rest_of(left, plan, reached.size, voyage.minutes)
    }

    before = copy voyage
    voyage.advance(left.helm())
    was_cancelled = left.keep_up(voyage, false)
    if not was_cancelled and reached.size + left.orders.size < plan.orders.size {
      reached.push((plan.orders[reached.size], voyage.tow.berg.position))
    }

    note_events(edit entries, before, voyage)

    // At the voyage's end there's no ice afloat, so she has the outline of the minute before.
    shape = if voyage.status == :underway { voyage.ice.shape } else { before.ice.shape }
    if voyage.minutes % 60 == 0 or is_over(voyage, start) { track.push(sighting(voyage, shape)) }
    if (voyage.minutes - start.minutes) % stamp_minutes == 0 {
      stamps.push(sighting(voyage, shape))
    }
  }

  Trial { track, stamps, entries, end: voyage, reached }
}

spec fn is_true_of(seen: Sighting, voyage: Voyage) -> Bool {
  seen.minutes == voyage.minutes
    and identical(seen.place, voyage.tow.berg.position)
    and seen.tons + voyage.ice.melted + voyage.ice.broken_off == voyage.contract.terms().tons
}

fn is_over(voyage: Voyage, start: Voyage) -> Bool {
  voyage.status != :underway
    or voyage.ice.rolls > start.ice.rolls
    or voyage.minutes >= start.minutes + planning_hours * 60
}

fn note_events(edit entries: List<Entry>, before: Voyage, after: Voyage) {
  var events = events_between(before, after)

  // The logbook counts a long scrape once. If that began before the trial, and goes on, the trial
  // mustn't look as if she were clear.
  if after.is_aground
      and not events.has(:grounded)
      and not entries.any(it => it.event == :grounded) {
    events.push(:grounded)
  }

  for event in events {
    entries.push(Entry { minutes: after.minutes, place: after.tow.berg.position, event })
  }
}

fn sighting(voyage: Voyage, shape: Shape) -> Sighting {
  Sighting {
    minutes: voyage.minutes,
    place: voyage.tow.berg.position,
    outline: outline(shape, voyage.tow.berg.angle),
    tons: voyage.ice.afloat() + voyage.ice.delivered,
  }
}
