// The berg, the tug and the line between them, moving together.
import ./berg { Berg, Bulk }
import ./cable
import ./coast { Shore, nearest_shore, sloping_shore }
import ./lap { Bearing, Lap }
import ./lean { is_level, leans }
import ./sea { Sea }
import ./tug { Helm, Tug, fender }
import ./vector { Vector, compass_degrees }
import ./weather { Weather }

// The cable counts as taut while it pulls harder than this. An idle tug in a breeze pulls less.
const taut_force = 130.0

// `hitch` is the angle on the berg that the cable leads from.
pub type Line = loose | circling(Lap) | fast(hitch: F64)

pub data Tow { berg: Berg, tug: Tug, line: Line = :loose }

// The berg has struck the seabed, on its side that looks along `landward`.
pub data Grounding { landward: Vector, impact: F64 }

pub fn Tow.to_tug(self) -> Vector { @tug.position - @berg.position }

// Whether the line is off, or has length to spare.
pub spec fn Tow.is_slack(self) -> Bool { @line is not :fast(_) or @to_tug().length() <= 340.0 }

// The cable's force on the berg.
pub fn Tow.pull(self) -> Vector {
  claim leans(result, Vector {}, @tug.position - @berg.position)
  claim if @is_slack() { result == Vector {} }

  if @line is not :fast(_) { return Vector {} }
  cable.pull(@to_tug(), @tug.velocity - @berg.velocity)
}

pub fn Tow.is_taut(self) -> Bool {
  claim if @is_slack() { not result }

  @pull().length() > taut_force
}

// Moves both of them on by `hours`, starting at the hour `now`.
pub fn Tow.move(
  edit self,
  sea: Sea,
  weather: Weather,
  bulk: Bulk,
  helm: Helm,
  now: F64,
  hours: F64,
) -> Grounding? {
  proved require hours > 0.0 and not (hours / bulk.mass < 0.0)

  claim identical(@line, old @line)

  // The force on each end is only ever toward the other.
  spec to_tug = old @tug.position - old @berg.position
  spec to_berg = old @berg.position - old @tug.position
  spec blown = weather.force_at(old @tug.position, now)
  claim before Berg.drift(_, _, _, force, _) { leans(force, Vector {}, to_tug) }
  claim before Tug.steam(_, _, force, _) { leans(force, blown, to_berg) }

  // A slack line has no force on either.
  claim if (old self).is_slack() {
    every Berg.drift(_, _, _, force, _) returned _ { force == Vector {} }
      and every Tug.steam(_, _, force, _) returned _ { is_level(force, blown) }
  }

  // So, unless it strikes something, that's the only way its velocity differs from having no cable.
  spec flow = sea.current_at(old @berg.position, now)
  claim if result is none {
    leans(@berg.velocity, (old @berg).drifted(bulk, flow, Vector {}, hours).velocity, to_tug)
  }

  // And it's moved by that velocity alone.
  claim if result is none {
    identical(@berg.position, old @berg.position + @berg.velocity * hours)
  }

  claim if every Tug.fend_off(_, shore) returned _ { shore.clearance >= fender } {
    leans(@tug.velocity, (old @tug).steamed(helm, blown, hours).velocity, to_berg)
  }

  pull = @pull()
  proof berg.gives_way(@berg, bulk, flow, pull, hours, to_tug)
  @berg.drift(bulk, sea.current_at(@berg.position, now), pull, hours)
  if @line is :fast(hitch) { @berg.swing(hitch, pull, hours) }

  proof lean.reaction(pull, old @berg.position, @tug.position, blown)
  proof lean.no_reaction(pull, blown)
  proof tug.gives_way(@tug, helm, blown - pull, blown, hours, to_berg)
  @tug.steam(helm, weather.force_at(@tug.position, now) - pull, hours)
  @tug.fend_off(@ice_wall(bulk))
  @tug.fend_off(nearest_shore(sea.islands, @tug.position))

  shore = sloping_shore(sea.islands, @berg.position)
  impact = try @berg.ground_on(shore, bulk)
  Grounding { landward: shore.seaward * -1.0, impact }
}

// To the tug, the berg is one more shore. Ramming it moves only the tug.
fn Tow.ice_wall(self, bulk: Bulk) -> Shore {
  offset = @to_tug()
  Shore {
    clearance: offset.length() - bulk.reach(offset.angle() - @berg.angle),
    seaward: offset.unit(),
  }
}

pub fn Tow.bearing_of_tug(self) -> Bearing { compass_degrees(@to_tug().angle()) }

// Whether the line has gone from `before` to `after` by the rule for circling. Within 380 of the
// berg, a lap starts from nothing and follows the tug's bearing by the shorter way round. The line
// is made fast when the stretch in either direction comes to a whole turn, and at no other time.
pub spec fn is_laid_by_rule(before: Tow, after: Line) -> Bool {
  bearing = before.bearing_of_tug()
  match before.line {
    :fast(_) => identical(after, before.line)
    _ if before.berg.position.distance_to(before.tug.position) > 380.0 => after is :loose
    :loose => after is :circling(begun)
      and (begun.clockwise, begun.anticlockwise, begun.latest) == (0, 0, bearing)
    :circling(so_far) => {
      turn = (bearing - so_far.latest + 180).floor_mod(360) - 180
      (clockwise, anticlockwise) =
        (max(0, so_far.clockwise + turn), max(0, so_far.anticlockwise - turn))
      if clockwise >= 360 or anticlockwise >= 360 {
        after is :fast(_)
      } else {
        after is :circling(laid)
          and (laid.clockwise, laid.anticlockwise, laid.latest)
            == (clockwise, anticlockwise, bearing)
      }
    }
  }
}

// Pays out the line behind a tug that's near the berg, and makes it fast when the circle closes.
pub fn Tow.lay_line(edit self) {
  claim is_laid_by_rule(old self, @line)
  claim identical(@berg, old @berg) and identical(@tug, old @tug)

  if @line is :fast(_) { return }
  if @to_tug().length() > lap.range {
    @line = :loose
    return
  }

  bearing = @bearing_of_tug()
  var laid = if @line is :circling(begun) { begun } else { Lap(bearing) }
  laid.move_to(bearing)
  @line = if laid.is_complete() { :fast(@to_tug().angle() - @berg.angle) } else { :circling(laid) }
}

// The rule for circling, over a whole lap. The berg and the tug are put in each of `places` in
// turn, all inside the ring. `points` are the tug's bearings there, counted on past 360 and back
// past 0, so that a whole turn adds or takes 360. This is here to be proved, and nothing calls it.
pub fn line_laid_through(places: [(Berg, Tug)], points: [Int]) -> Line {
  require places.size == points.size > 0
  require every at in 1..points.size { -180 <= points[at] - points[at - 1] < 180 }
  require every at, (berg, tug) in places {
    berg.position.distance_to(tug.position) <= 380.0
      and Tow { berg, tug }.bearing_of_tug() == points[at].floor_mod(360)
  }

  // The line is fast if the tug has ever been a whole turn from a point that it had reached, and
  // not otherwise.
  claim (result is :fast(_)) == any one in points {
    any other in points { one - other >= 360 }
  }

  // Until then, the lap is the longest stretch from such a point to the tug, either way round.
  spec here = points[points.size - 1]
  claim result is :fast(_)
    or result is :circling(laid)
      and any point in points { here - point == laid.swept() }
      and every point in points { (here - point).abs() <= laid.swept().abs() }

  var line = Line.loose
  for at, (berg, tug) in places {
    invariant match line {
      :loose => at == 0
      :circling(laid) => at > 0 and is_lap_of(laid, points[..at])
      :fast(_) => any one in points {
        any other in points { one - other >= 360 }
      }
    }

    var tow = Tow { berg, tug, line }
    tow.lay_line()
    line = tow.line
  }

  line
}

// An unfinished lap's two stretches reach back to the least of its points and to the greatest.
spec fn is_lap_of(laid: Lap, points: [Int]) -> Bool {
  here = points[points.size - 1]
  (least, greatest) = (here - laid.clockwise, here + laid.anticlockwise)
  laid.latest == here.floor_mod(360)
    and greatest - least < 360
    and points.has(least)
    and points.has(greatest)
    and every point in points { least <= point <= greatest }
}
