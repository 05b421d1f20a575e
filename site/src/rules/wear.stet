// Which parts of a berg the sea and the seabed take away.
import ./berg { Berg, reach_on_chart, wedge_angle }
import ./ice { Ice }
import ./sea { Sea }
import ./shape { Shape, wedge_count }
import ./vector { Vector, toward }

// A wall that takes a grounding square on loses this part of its wedge, for each unit of speed.
const breakage_per_speed = 0.006

// How many meters an hour the eddies are taking from each wedge.
pub fn eddy_melt(sea: Sea, berg: Berg, shape: Shape, hours: F64) -> List<F64> {
  // A trial calls this for each of its minutes, so it looks only at the eddies that touch the berg.
  reaches = List.filled_by(wedge_count, wedge => reach_on_chart(shape, wedge))
  eddies = sea.warmth_near(berg.position, reaches.max() else 0.0, hours)
  if eddies.is_empty() { return List.filled(wedge_count, 0.0) }

  List.filled_by(wedge_count, wedge => {
    outward = facing(berg, wedge)
    wall = berg.position + outward * reaches[wedge]
    eddies.sum(eddy => eddy.melt_at(wall, outward))
  })
}

pub fn melt_for_a_minute(edit ice: Ice, sea: Sea, berg: Berg, hours: F64) {
  claim ice.melted >= old ice.melted and ice.broken_off == old ice.broken_off
  claim ice.balance == old ice.balance and ice.rolls == old ice.rolls

  open_melt = sea.open_melt_at(berg.position)
  for wedge, melt in eddy_melt(sea, berg, ice.shape, hours) {
    meters = (open_melt + melt) / 60.0

    // A wedge's weight goes by the square of its reach.
    part = 2.0 * meters / F64(max(ice.shape.reach(wedge), 1))
    ice.lose(wedge, tons_in(ice.shape.wedges[wedge], part), :melting)
  }
}

// Breaks ice from the side of the berg that struck, which is the one that looks along `landward`.
pub fn scrape(edit ice: Ice, berg: Berg, landward: Vector, impact: F64) {
  claim ice.melted == old ice.melted and ice.broken_off >= old ice.broken_off
  claim ice.balance == old ice.balance and ice.rolls == old ice.rolls

  for wedge in 0..wedge_count {
    exposure = max(0.0, facing(berg, wedge).along(landward)).powi(4)
    part = impact * breakage_per_speed * exposure
    ice.lose(wedge, tons_in(ice.shape.wedges[wedge], part), :breaking)
  }
}

fn facing(berg: Berg, wedge: Int) -> Vector { toward(berg.angle + wedge_angle(wedge)) }

fn tons_in(whole: Int, part: F64) -> Int { (F64(whole) * part).round().to_int_clamped(0, whole) }
