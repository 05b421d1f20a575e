// A simple skipper, who tows the berg behind the title and shows that each contract can be won.
import ./tug { Helm }
import ./vector { Vector }
import ./voyage { Voyage }

const circling_radius = 200.0

// The pilot steers for the first mark on the route that's at least this far to the north.
const lookahead = 250.0

pub fn helm_for(voyage: Voyage, route: [Vector]) -> Helm {
  if voyage.tow.line is not :fast(_) { return circle(voyage.tow.to_tug()) }

  berg = voyage.tow.berg
  mark = route.first_where(mark => mark.y < berg.position.y - lookahead)
    else voyage.contract.chart().anchorage

  // Steering against the berg's sideways drift brings it round sooner.
  ahead = (mark - berg.position).unit()
  drift = ahead.sideways() * berg.velocity.along(ahead.sideways())

  // This is a minute later than `Voyage.is_time_to_stop`, which is for the player. The pilot needs
  // no time to react, and the title's voyage and many tests' exact tons are sailed by this minute.
  is_about_to_roll = voyage.ice.balance is :rocking(minutes) and minutes > 5 * 60
  Helm { course: (ahead * 25.0 - drift).angle(), power: if is_about_to_roll { 0.0 } else { 1.0 } }
}

fn circle(to_tug: Vector) -> Helm {
  inward = to_tug.unit() * ((circling_radius - to_tug.length()) / 70.0 - 0.3)
  Helm { course: (to_tug.unit().sideways() + inward).angle(), power: 1.0 }
}
