// Sails on to the next order without the wait.
import ./logbook { Event }
import ./passage { Passage }
import ./plan { Plan, course_of }
import ./voyage { Voyage }

// With no order left, a skip is this long.
const open_minutes = 12 * 60

// `last_events` are those of the minute in which the skip ended.
pub data Skip { minutes: Int, tons_lost: Int, was_aground: Bool, last_events: List<Event> }

pub fn Skip.ends_in_warning(self) -> Bool { @last_events.has(:began_rocking) }

// The minute in which she starts to rock belongs to the warning.
pub fn Skip.minutes_before_warning(self) -> Int {
  if @ends_in_warning() { @minutes - 1 } else { @minutes }
}

pub fn skip_ahead(edit passage: Passage, edit plan: Plan) -> Skip {
  spec from = old passage.voyage
  spec is_fresh = every order in old plan.orders { from.minutes < order.hour * 60 }
  spec goal = if (old plan.orders).first() is some(next) {
    next.hour * 60
  } else {
    from.minutes + 12 * 60
  }

  // It moves on just when she's under tow and upright, and otherwise changes nothing.
  claim if from.status == :underway and from.tow.line is :fast(_) and from.ice.balance == :upright {
    not is_fresh or from.minutes < passage.voyage.minutes <= goal
  } else {
    identical(passage, old passage) and identical(plan, old plan)
  }

  // It stops short only at the voyage's end, or in the first minute of a warning.
  claim if from.minutes < passage.voyage.minutes < goal {
    passage.voyage.status != :underway or passage.voyage.ice.balance == :rocking(0)
  }

  // Each minute is one of the page's own, at the course and power that were in force.
  claim before Passage.advance(_, helm) { identical(helm, (old plan).helm()) }

  // The next order is carried out just when she reaches its minute, and the later ones stand.
  claim if is_fresh and passage.voyage.status == :underway {
    if (old plan.orders).first() is some(next) and passage.voyage.minutes == next.hour * 60 {
      plan.orders == (old plan.orders)[1..]
        and plan.engine == next.engine
        and identical(plan.course, course_of(next.degrees))
    } else {
      identical(plan, old plan)
    }
  }

  // So no order is left overdue, and all of this holds for the next skip too.
  claim if is_fresh and passage.voyage.status == :underway {
    every order in plan.orders { passage.voyage.minutes < order.hour * 60 }
  }

  // Nobody is robbed of a warning. She never rolls in a skip, and no minute of her rocking goes by.
  claim passage.voyage.ice.rolls == from.ice.rolls
  claim if passage.voyage.ice.balance is :rocking(rocked) {
    rocked == 0 or passage.voyage.minutes == from.minutes
  }

  // What it reports is true.
  claim result.minutes == passage.voyage.minutes - from.minutes
  claim result.tons_lost
    == passage.voyage.ice.melted
      - from.ice.melted
      + passage.voyage.ice.broken_off
      - from.ice.broken_off
  claim result.was_aground == any Passage.advance(then, _) returned _ { then.voyage.is_aground }

  start = copy passage.voyage
  due = plan.orders.first().map(next => next.hour * 60) else (start.minutes + open_minutes)
  var was_aground = false, last_events = List<Event>()
  while passage.voyage.minutes < due and passage.voyage.is_in_steady_tow() {
    last_events = passage.advance(plan.helm())
    _ = plan.keep_up(passage.voyage, false)
    if passage.voyage.is_aground { was_aground = true }
  }

  end = passage.voyage
  Skip {
    minutes: end.minutes - start.minutes,
    tons_lost: tons_gone(end) - tons_gone(start),
    was_aground,
    last_events,
  }
}

fn tons_gone(voyage: Voyage) -> Int { voyage.ice.melted + voyage.ice.broken_off }
