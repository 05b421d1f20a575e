// The berg, as a faceted block that rocks and rolls, and the ice that falls from it.
import browser
import math { pi, tau }
import ../rules/berg { Berg, outline, wedge_angle }
import ../rules/ice { Balance, roll_minutes, warning_minutes }
import ../rules/logbook { Entry }
import ../rules/sea { Sea }
import ../rules/shape { Shape, wedge_count }
import ../rules/vector { Vector, toward }
import ../rules/wear { eddy_melt }
import ./strokes { Pen, circle, fill, glow, noise, path, polygon, stroke, tint }

const sunward = Vector { x: -0.6, y: -0.8 }

// How many radians the berg has heeled over.
pub fn heel(balance: Balance) -> F64 {
  match balance {
    :upright => 0.0
    :rocking(minutes) => {
      part = F64(minutes) / F64(warning_minutes)
      (0.2 + 0.4 * part) * (part * 4.0 * tau).sin() + 1.3 * part.powi(24)
    }
    :rolling(minutes) => {
      part = F64(minutes) / F64(roll_minutes)
      -1.3 * (1.0 - part).powi(2) * (part * 2.5 * pi).cos()
    }
  }
}

pub fn paint_berg(pen: Pen, berg: Berg, shape: Shape, balance: Balance, rolls: Int, hours: F64) {
  corners = outline(shape, berg.angle)
  paint_foot(pen, berg.position, corners, hours)
  if balance != :upright { paint_ripples(pen, berg.position, corners, hours) }

  // It heels across its narrowest part, and is foreshortened as it does.
  across = toward(berg.angle + wedge_angle(shape.narrowest_axis()))
  tilt = heel(balance)
  freeboard = F64(shape.height) * 0.085
  waterline = corners.map(
    corner => berg.position + corner - across * (corner.along(across) * (1.0 - tilt.cos()) * 0.8)
  )
  rim = List.filled_by(wedge_count, at => {
    dip = corners[at].along(across) * tilt.sin() * 0.3
    rise = max(1.0, freeboard * (0.75 + 0.5 * noise(at, rolls)) - dip)
    waterline[at] - corners[at] * 0.06 + across * (tilt.sin() * freeboard) - Vector { y: rise }
  })

  // Ice that has been under water is bluer.
  blueness = if rolls > 0 { 0.3 } else { 0.0 }
  paint_cliffs(pen, waterline, rim, blueness)
  paint_top(pen, rim, rolls, blueness)
}

// The ice under the water, and the surf round it.
fn paint_foot(pen: Pen, center: Vector, corners: [Vector], hours: F64) {
  for (spread, color) in [
    (1.42, "rgb(70 200 225 / 0.13)"),
    (1.26, "rgb(90 220 235 / 0.2)"),
    (1.13, "rgb(140 240 245 / 0.3)"),
  ] {
    polygon(
      pen,
      corners.map(corner => center + corner * spread + Vector { y: (spread - 1.0) * 36.0 }),
    )
    fill(pen, color)
  }

  polygon(pen, corners.map(corner => center + corner))
  stroke(pen, "rgb(255 255 255 / 0.55)", 7.0 + 3.0 * (hours * 2.0).sin())
}

fn paint_ripples(pen: Pen, center: Vector, corners: [Vector], hours: F64) {
  for ring in 0..3 {
    age = (hours * 0.6 + F64(ring) / 3.0).floor_mod(1.0)
    polygon(pen, corners.map(corner => center + corner + corner.unit() * (age * 120.0)))
    stroke(pen, tint("255 255 255", 0.55 * (1.0 - age)), 4.0)
  }
}

fn paint_cliffs(pen: Pen, waterline: [Vector], rim: [Vector], blueness: F64) {
  polygon(pen, waterline)
  fill(pen, ice_color(0.9))
  for at in 0..wedge_count {
    next = (at + 1) % wedge_count
    facing = (waterline[at] - waterline[next]).sideways().unit()
    shade = 0.62 - 0.42 * facing.along(sunward) + blueness * 0.4
    facet(pen, [waterline[at], waterline[next], rim[next], rim[at]], shade)
  }
}

// The top rises from its rim to a ring of eight shoulders, and from those to a peak.
fn paint_top(pen: Pen, rim: [Vector], rolls: Int, blueness: F64) {
  var middle = Vector {}
  for corner in rim { middle += corner / F64(wedge_count) }
  peak = middle + Vector { x: -6.0, y: -20.0 }
  shoulders = List.filled_by(8, at => {
    middle
      + (rim[at * 3 + 1] - middle) * (0.42 + 0.25 * noise(at, rolls, 1))
      - Vector { y: 5.0 + 9.0 * noise(at, rolls, 2) }
  })

  for at, shoulder in shoulders {
    next = shoulders[(at + 1) % 8]
    edge = List.filled_by(4, step => rim[(at * 3 + step) % wedge_count])
    shadow = blueness + 0.17 - 0.17 * (shoulder - middle).unit().along(sunward)
    facet(
      pen,
      [shoulder, edge[0], edge[1], edge[2], edge[3]],
      shadow * 0.6 + 0.1 * noise(at, rolls, 3),
    )
    facet(pen, [shoulder, edge[3], next], shadow * 0.8 + 0.12 * noise(at, rolls, 4))
    facet(pen, [shoulder, next, peak], shadow * 1.2 - 0.05)
  }
}

// The thin stroke hides the seams between facets.
fn facet(pen: Pen, corners: [Vector], shade: F64) {
  color = ice_color(shade)
  polygon(pen, corners)
  fill(pen, color)
  stroke(pen, color, 1.0)
}

// This runs from sunlit snow at 0 to deep blue at 1.
fn ice_color(shade: F64) -> Text {
  "hsl(199 72% {(100.0 - 44.0 * shade.clamp(0.0, 1.2)).to_fixed(0)}%)"
}

// The walls that an eddy is eating glow, and shed meltwater.
pub fn paint_melting(pen: Pen, sea: Sea, berg: Berg, shape: Shape, hours: F64) {
  corners = outline(shape, berg.angle)
  for wedge, melt in eddy_melt(sea, berg, shape, hours) {
    if melt < 0.03 { continue }

    wall = berg.position + corners[wedge]
    glow(pen, wall, 22.0, "255 120 50", min(0.12 + melt * 0.4, 0.7))
    for drop in 0..3 {
      age = (hours * 0.7 + noise(wedge, drop)).floor_mod(1.0)
      place = wall + corners[wedge].unit().turned(noise(drop, wedge) - 0.5) * (6.0 + age * 52.0)
      circle(pen, place, 3.6 - 2.4 * age)
      fill(pen, tint("225 250 255", min(melt * 1.5, 1.0) * (1.0 - age)))
    }
  }
}

// The splash and the drifting pieces that a roll or a grounding has left.
pub fn paint_wreckage(pen: Pen, sea: Sea, entry: Entry, hours: F64) {
  pieces = match entry.event {
    :rolled(tons_lost) => 10 + tons_lost / 30_000
    :grounded => 10
    else => return
  }

  age = max(0.0, hours - F64(entry.minutes) / 60.0)
  if age > 30.0 { return }

  drifted = entry.place + sea.current_at(entry.place, F64(entry.minutes) / 60.0) * age
  for piece in 0..pieces {
    flung = 70.0 + (40.0 + 170.0 * noise(piece, entry.minutes)) * (1.0 - (-age * 0.9).exp())
    place = drifted + toward(tau * noise(entry.minutes, piece)) * flung
    size = (4.0 + 13.0 * noise(piece, 3).powi(2)) * (1.0 - age / 30.0)
    polygon(
      pen,
      List.filled_by(
        5,
        at => place + toward(F64(at + piece) * 1.26) * (size * (0.6 + noise(piece, at))),
      ),
    )
    stroke(pen, "rgb(120 230 240 / 0.3)", size * 0.8)
    fill(pen, "#e4f5fc")
  }
}

// The wave and the spray of a berg that went over this many minutes ago.
pub fn paint_splash(pen: Pen, center: Vector, minutes: Int) {
  age = F64(minutes) / F64(roll_minutes)
  glow(pen, center, 150.0 + 200.0 * age, "255 255 255", 0.95 * (1.0 - age).powi(4))
  for wave in [1.0, 0.7] {
    circle(pen, center, 90.0 + 420.0 * wave * age.sqrt())
    stroke(pen, tint("255 255 255", 0.6 * (1.0 - age)), 18.0 * wave * (1.0 - age) + 1.0)
  }

  for drop in 0..60 {
    outward = toward(tau * noise(drop, 5))
    place = center + outward * (70.0 + 260.0 * noise(drop, 6) * age.sqrt())
    path(pen, [place, place + outward * (24.0 * (1.0 - age))])
    stroke(pen, tint("255 255 255", 1.0 - age * 1.3), 2.0 + 6.0 * noise(drop, 7))
  }
}

// A rocking berg leans both ways, and is level again at the end of its roll.
expect heel(:upright) == 0.0 and heel(:rocking(26)) > 0.2 and heel(:rocking(79)) < -0.2
expect heel(:rolling(roll_minutes - 1)).abs() < 0.01
