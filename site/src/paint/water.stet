// The sea, its currents and its weather.
import browser
import math { pi, tau }
import ../camera { Camera }
import ../rules/coast
import ../rules/sea { Eddy, Sea, Stream }
import ../rules/vector { Vector, toward }
import ../rules/weather { Gale, Weather }
import ./strokes { Pen, circle, dash, faint_stroke, fill, glow, noise, path, stroke, tint }

// A ripple that's `age` of the way through its short life, after which it comes back elsewhere.
data Fleck { place: Vector, age: F64 }

pub fn paint_water(pen: Pen, camera: Camera, sea: Sea, hours: F64) {
  (from, to) = (camera.top_left(), camera.bottom_right())
  depths = pen.create_linear_gradient(0, 0, 0, coast.length)
  depths.add_color_stop(0, "#0f6577")
  depths.add_color_stop(0.45, "#0c4566")
  depths.add_color_stop(1, "#0d2b4a")
  pen.fill_style = depths
  pen.fill_rect(from.x - 2.0, from.y - 2.0, to.x - from.x + 4.0, to.y - from.y + 4.0)

  for stream in sea.streams { paint_stream(pen, stream, from.y, to.y) }
  for eddy in sea.eddies {
    if camera.sees(eddy.center(hours), eddy.radius) { paint_eddy(pen, eddy, hours) }
  }

  pen.stroke_style = "#d7f4ff"
  for fleck in flecks(camera, 78.0, hours / 5.0, 1) { paint_current(pen, sea, fleck, hours) }
}

// The outline of the middle `part` of a stream, between two latitudes.
pub fn stream_band(stream: Stream, part: F64, top: F64, bottom: F64) -> List<Vector> {
  step = 60.0
  first = (top / step).floor() * step
  rows = ((bottom - first) / step).to_int_clamped(0, 500) + 2
  middle = List.filled_by(rows, row => {
    y = first + F64(row) * step
    Vector { x: stream.x_at(y), y }
  })

  half = Vector { x: stream.half_width * part }
  middle.map(point => point - half) + middle.reversed().map(point => point + half)
}

fn paint_stream(pen: Pen, stream: Stream, top: F64, bottom: F64) {
  pen.fill_style = if stream.speed > 0.0 {
    "rgb(110 205 255 / 0.05)"
  } else {
    "rgb(30 10 70 / 0.11)"
  }

  for part in [1.0, 0.84, 0.66, 0.46, 0.24] {
    path(pen, stream_band(stream, part, top, bottom))
    pen.fill()
  }
}

// The outline of one of an eddy's arms, which winds out from its center, trails behind the way that
// it turns, and tapers at both ends.
pub fn eddy_arm(eddy: Eddy, hours: F64, start_angle: F64) -> List<Vector> {
  center = eddy.center(hours)
  List.filled_by(64, at => {
    (part, edge) = if at < 32 { (F64(at) / 31.0, 1.0) } else { (F64(63 - at) / 31.0, -1.0) }
    distance = 0.04 + 0.9 * part + edge * 0.04 * (part * pi).sin()
    center + toward(start_angle - eddy.swirl.sign() * part * 4.4) * (eddy.radius * distance)
  })
}

fn paint_eddy(pen: Pen, eddy: Eddy, hours: F64) {
  center = eddy.center(hours)
  glow(pen, center, eddy.radius, "226 84 96", 0.62)
  glow(pen, center, eddy.radius * 0.62, "255 160 84", 0.6)
  for arm in 0..4 {
    path(pen, eddy_arm(eddy, hours, tau * F64(arm) / 4.0 + hours * eddy.swirl / 260.0))
    fill(pen, "rgb(255 205 160 / 0.13)")
  }

  circle(pen, center, eddy.radius)
  dash(pen, "rgb(255 160 130 / 0.4)", 2.5, 3.0, 16.0)
}

// A streak that's carried by the current, and is as long as the current is fast.
fn paint_current(pen: Pen, sea: Sea, fleck: Fleck, hours: F64) {
  current = sea.current_at(fleck.place, hours)
  if current.length() < 3.0 { return }

  tail = fleck.place + current * (fleck.age * 5.0 - 2.5)
  middle = tail + sea.current_at(tail, hours)
  head = middle + sea.current_at(middle, hours)
  opacity = (fleck.age * pi).sin() * min(current.length() / 60.0, 0.4)
  path(pen, [tail, middle, head])
  faint_stroke(pen, opacity, 2.0)
  path(pen, [head, head + current.unit()])
  faint_stroke(pen, opacity * 1.4, 5.0)
}

// Crests run with the wind, and turn white where it's strong.
pub fn paint_waves(pen: Pen, camera: Camera, weather: Weather, hours: F64) {
  pen.stroke_style = "#fff"
  for fleck in flecks(camera, 105.0, hours / 2.6, 2) {
    wind = weather.wind_at(fleck.place, hours)
    force = wind.length()
    middle = fleck.place + wind * (fleck.age * 0.8)
    across = wind.unit().sideways() * (8.0 + force * 0.11)
    bulge = middle + wind.unit() * 8.0
    path(pen, [middle - across])
    pen.quadratic_curve_to(bulge.x, bulge.y, middle.x + across.x, middle.y + across.y)
    faint_stroke(pen, (fleck.age * pi).sin() * (0.06 + force / 260.0), 1.6 + force / 90.0)
  }
}

pub fn paint_gale(pen: Pen, camera: Camera, gale: Gale, hours: F64) {
  center = gale.center(hours)
  if not camera.sees(center, gale.radius) { return }

  glow(pen, center, gale.radius, "10 14 30", 0.42)
  for gust in 0..70 {
    radius = gale.radius * (0.12 + 0.8 * noise(gust, 1))
    angle = tau * noise(gust, 2) + hours * 190.0 / radius
    pen.begin_path()
    pen.arc(center.x, center.y, radius, angle, angle + 130.0 / radius)
    stroke(pen, tint("225 232 245", 0.06 + 0.2 * noise(gust, 3)), 2.0)
  }
}

// One fleck for each square of sea that's in sight. Each lives while `lives` goes up by 1.
fn flecks(camera: Camera, spacing: F64, lives: F64, kind: Int) -> List<Fleck> {
  (from, to) = (camera.top_left() / spacing, camera.bottom_right() / spacing)
  var found = List<Fleck>()
  for row in from.y.to_int_clamped() - 2..=to.y.to_int_clamped() + 1 {
    for column in from.x.to_int_clamped() - 2..=to.x.to_int_clamped() + 1 {
      lived = lives + noise(column, row, kind)
      life = lived.floor().to_int_clamped() + kind * 7
      square = Vector {
        x: F64(column) + noise(column, row, life),
        y: F64(row) + noise(row, life, column),
      }

      found.push(Fleck { place: square * spacing, age: lived.floor_mod(1.0) })
    }
  }

  found
}
