// The tug, its wake and its line.
import browser
import math { pi }
import ../rules/berg { outline }
import ../rules/cable
import ../rules/lap { Lap }
import ../rules/passage { Wash }
import ../rules/shape { Shape }
import ../rules/tow { Tow }
import ../rules/tug { Tug }
import ../rules/vector { Vector, north, toward }
import ./colors { gold }
import ./strokes { Pen, circle, dash, fill, path, polygon, stroke, tint }

const rope = "#ffb13d"

pub fn paint_wake(pen: Pen, wake: [Wash]) {
  for at in 0..wake.size by 2 {
    wash = wake[at]
    age = F64(wake.size - at) / 100.0
    for side in [-1.0, 1.0] {
      circle(pen, wash.place + wash.abeam * (side * (7.0 + 34.0 * age)), 2.0 + 2.5 * age)
      fill(pen, tint("255 255 255", 0.3 * wash.strength * (1.0 - age)))
    }

    circle(pen, wash.place, 6.0 + 12.0 * age)
    fill(pen, tint("215 245 255", 0.12 * wash.strength * (1.0 - age)))
  }
}

// The tug is drawn at the origin, facing east.
pub fn paint_tug(pen: Pen, tug: Tug) {
  pen.save()
  pen.translate(tug.position.x, tug.position.y)
  pen.rotate(tug.heading)
  hull(pen)
  stroke(pen, "rgb(255 255 255 / 0.35)", 11.0)
  stroke(pen, "#161d28", 5.0)
  fill(pen, "#e8432e")
  box(pen, -21.0, 15.0, 13.0, "#c9975b")
  box(pen, -5.0, 20.0, 14.0, "#fffaf0")
  box(pen, 9.0, 4.0, 11.0, "#23445f")
  circle(pen, Vector { x: 0.5 }, 4.0)
  fill(pen, "#161d28")
  stroke(pen, gold, 2.4)
  pen.restore()
}

fn hull(pen: Pen) {
  pen.begin_path()
  pen.move_to(29, 0)
  pen.bezier_curve_to(20, 13, 4, 11.5, -16, 11)
  pen.bezier_curve_to(-29, 10, -29, -10, -16, -11)
  pen.bezier_curve_to(4, -11.5, 20, -13, 29, 0)
}

fn box(pen: Pen, from: F64, length: F64, width: F64, color: Str) {
  pen.begin_path()
  pen.round_rect(from, -width / 2.0, length, width, 2.5)
  fill(pen, color)
}

fn towing_hook(tug: Tug) -> Vector { tug.position - toward(tug.heading) * 14.0 }

// A collar runs round the berg and meets in a knot, from which the cable leads to the tug.
pub fn paint_cable(pen: Pen, tow: Tow, shape: Shape, hours: F64) {
  toward_tug = tow.to_tug().unit()
  corners = outline(shape, tow.berg.angle).map(corner => corner * 1.07)
  nose = corners.map(corner => corner.along(toward_tug)).max() else 0.0
  knot = toward_tug * min(nose + 60.0, tow.to_tug().length())
  left = corners.min_by(corner => (corner - knot).unit().along(toward_tug.sideways())) else knot
  right = corners.max_by(corner => (corner - knot).unit().along(toward_tug.sideways())) else knot

  polygon(pen, corners.map(corner => tow.berg.position + corner))
  stroke(pen, rope, 3.0)
  path(pen, [left, knot, right].map(point => tow.berg.position + point))
  stroke(pen, rope, 2.6)

  // Whatever length the cable has to spare lies in bends.
  slack = max(0.0, cable.length - tow.to_tug().length())
  path(pen, bends(tow.berg.position + knot, towing_hook(tow.tug), slack.sqrt() * 3.4, hours))
  stroke(pen, if tow.is_taut() { "#ffe08a" } else { rope }, 3.0)
  circle(pen, tow.berg.position + knot, 5.0)
  fill(pen, "#ff6b3d")
}

fn bends(from: Vector, to: Vector, depth: F64, hours: F64) -> List<Vector> {
  sideways = (to - from).unit().sideways()
  List.filled_by(25, at => {
    part = F64(at) / 24.0
    from
      + (to - from) * part
      + sideways * (depth * (part * pi).sin() * (part * 9.0 + hours * 0.5).sin())
  })
}

// The ring that the tug has to stay inside, with an arc for how much of the lap it has done.
pub fn paint_lap_ring(pen: Pen, tow: Tow) {
  center = tow.berg.position
  circle(pen, center, lap.range)
  dash(pen, "rgb(255 201 77 / 0.55)", 2.5, 10.0, 12.0)
  :circling(laid) = tow.line else return

  (from, to) = lap_angles(laid)
  pen.begin_path()
  pen.arc(center.x, center.y, lap.range, from, to, to < from)
  stroke(pen, gold, 9.0)
}

// The line trails from a buoy where the lap began, round the berg, and out to the tug.
pub fn paint_laid_line(pen: Pen, tow: Tow, laid: Lap, radius: F64) {
  (from, to) = lap_angles(laid)
  hook = towing_hook(tow.tug)
  if (to - from).abs() < 0.15 { return }

  points = List.filled_by(48, at => {
    angle = from + (to - from) * F64(at) / 48.0
    nearness = (-(to - angle).abs() * 1.6).exp()
    distance = radius + (hook.distance_to(tow.berg.position) - radius) * nearness
    tow.berg.position + toward(angle - (to - from).sign() * 0.08) * distance
  })

  path(pen, points + [hook])
  stroke(pen, rope, 3.0)
  circle(pen, points[0], 7.0)
  fill(pen, "#ff6b3d")
  stroke(pen, "#fffaf0", 2.0)
}

fn lap_angles(laid: Lap) -> (F64, F64) {
  from = north + F64(laid.start()).to_radians()
  (from, from + F64(laid.swept()).to_radians())
}
