// What a plan will do, found by sailing a copy of the voyage.
import ./berg { outline }
import ./logbook { Entry, events_between }
import ./plan { Order, Plan, planning_hours }
import ./shape { Shape }
import ./vector { Vector }
import ./voyage { Voyage }

const stamp_minutes = 12 * 60

// The berg as she'll be at one minute. `outline` is measured from `place`, and is at its true size.
pub data Sighting { minutes: Int, place: Vector, outline: List<Vector>, tons: Int }

// `track` has her now, as each hour begins, and at the end, and `stamps` every twelve hours from
// now. `end` is the voyage as the trial leaves it, and `reached` has each order that it carried
// out, with where she then was.
pub data Trial {
  track: List<Sighting>,
  stamps: List<Sighting>,
  entries: List<Entry>,
  end: Voyage,
  reached: List<(Order, Vector)>,
}

pub fn Trial.new(start: Voyage, plan: Plan) -> Trial {
  var voyage = copy start, left = copy plan, reached = List<(Order, Vector)>()
  var track: List<Sighting> = [sighting(start, start.ice.shape)]
  var stamps = List<Sighting>(), entries = List<Entry>()
  while not is_over(voyage, start) {
    before = copy voyage
    voyage.advance(left.helm())
    was_cancelled = left.keep_up(voyage, false)
    if not was_cancelled and reached.size + left.orders.size < plan.orders.size {
      reached.push((plan.orders[reached.size], voyage.tow.berg.position))
    }

    note_events(edit entries, before, voyage)

    // At the voyage's end there's no ice afloat, so she has the outline of the minute before.
    shape = if voyage.status == :underway { voyage.ice.shape } else { before.ice.shape }
    if voyage.minutes % 60 == 0 or is_over(voyage, start) { track.push(sighting(voyage, shape)) }
    if (voyage.minutes - start.minutes) % stamp_minutes == 0 {
      stamps.push(sighting(voyage, shape))
    }
  }

  Trial { track, stamps, entries, end: voyage, reached }
}

fn is_over(voyage: Voyage, start: Voyage) -> Bool {
  voyage.status != :underway
    or voyage.ice.rolls > start.ice.rolls
    or voyage.minutes >= start.minutes + planning_hours * 60
}

fn note_events(edit entries: List<Entry>, before: Voyage, after: Voyage) {
  var events = events_between(before, after)

  // The logbook counts a long scrape once. If that began before the trial, and goes on, the trial
  // mustn't look as if she were clear.
  if after.is_aground
      and not events.has(:grounded)
      and not entries.any(it => it.event == :grounded) {
    events.push(:grounded)
  }

  for event in events {
    entries.push(Entry { minutes: after.minutes, place: after.tow.berg.position, event })
  }
}

fn sighting(voyage: Voyage, shape: Shape) -> Sighting {
  Sighting {
    minutes: voyage.minutes,
    place: voyage.tow.berg.position,
    outline: outline(shape, voyage.tow.berg.angle),
    tons: voyage.ice.afloat() + voyage.ice.delivered,
  }
}
