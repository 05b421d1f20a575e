// The record of a voyage, from which its chart is drawn.
import ./berg { outline }
import ./vector { Vector }
import ./voyage { Voyage }

// The berg's outline is stamped on the chart each time that it has got this far from every other
// stamp.
const stamp_spacing = 520.0
const standard_height = 250.0

// A berg that scrapes along a shore has grounded just once, unless it floats free for this long.
const refloat_minutes = 6 * 60

pub type Event = made_fast | cast_off | began_rocking | rolled(tons_lost: Int) | grounded

pub data Entry { minutes: Int, place: Vector, event: Event }
pub data Stamp { minutes: Int, place: Vector, outline: List<Vector>, tons: Int }

// `track` has the berg's place at every hour.
pub type Logbook {
  pub readonly track: List<Vector>,
  pub readonly stamps: List<Stamp>,
  pub readonly entries: List<Entry> = [],
}

pub fn Logbook.new(voyage: Voyage) -> Logbook {
  Logbook { track: [voyage.tow.berg.position], stamps: [stamp_of(voyage)] }
}

// Writes up one step of the voyage, and returns what happened in it.
pub fn Logbook.record(edit self, before: Voyage, after: Voyage) -> List<Event> {
  place = after.tow.berg.position
  has_ended = after.status != before.status
  if has_ended or after.minutes / 60 > before.minutes / 60 { @track.push(place) }

  if has_ended {
    @stamp_ending(before, after)
  } else if @stamps.all(stamp => stamp.place.distance_to(place) >= stamp_spacing) {
    @stamps.push(stamp_of(after))
  }

  events = events_between(before, after)
  for event in events {
    @entries.push(Entry { minutes: after.minutes, place, event })
  }

  events
}

pub fn events_between(before: Voyage, after: Voyage) -> List<Event> {
  var events = List<Event>()
  (was_fast, is_fast) = (before.tow.line is :fast(_), after.tow.line is :fast(_))
  if after.ice.rolls > before.ice.rolls {
    events.push(:rolled(after.ice.broken_off - before.ice.broken_off))
  } else if was_fast != is_fast {
    events.push(if is_fast { :made_fast } else { :cast_off })
  }

  if before.ice.balance == :upright and after.ice.balance is :rocking(_) {
    events.push(:began_rocking)
  }

  if after.is_aground and not before.was_aground_within(refloat_minutes) { events.push(:grounded) }
  events
}

// By the end there's no ice afloat, so the last stamp has the outline of the minute before. It
// takes the place of any that it would overlap, apart from the first.
fn Logbook.stamp_ending(edit self, before: Voyage, after: Voyage) {
  last = Stamp {
    ..stamp_of(before),
    minutes: after.minutes,
    place: after.tow.berg.position,
    tons: after.ice.delivered,
  }

  @stamps.retain(
    stamp => stamp.minutes == 0 or stamp.place.distance_to(last.place) > stamp_spacing * 0.7
  )
  @stamps.push(last)
}

// A berg that rolls comes up lower and broader. So each outline is scaled as if the berg had one
// standard height, which makes its area stand for its weight.
fn stamp_of(voyage: Voyage) -> Stamp {
  (berg, shape) = (voyage.tow.berg, voyage.ice.shape)
  scale = (F64(shape.height) / standard_height).sqrt()
  Stamp {
    minutes: voyage.minutes,
    place: berg.position,
    outline: outline(shape, berg.angle).map(corner => corner * scale),
    tons: voyage.ice.afloat(),
  }
}
