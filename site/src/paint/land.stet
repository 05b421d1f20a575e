// The coasts, the islands and the port.
import browser
import math { tau }
import ../camera { Camera }
import ../rules/berg { shallows }
import ../rules/coast { Island, Side }
import ../rules/contract { Chart, anchorage_radius }
import ../rules/vector { Vector, toward }
import ./strokes { Pen, circle, dash, fill, glow, noise, polygon, stroke, tint }

// The outline of the land on one side, from `inland` behind its shore, as far as two corners reach.
pub fn mainland(side: Side, inland: F64, from: Vector, to: Vector) -> List<Vector> {
  step = 28.0
  along = if side is :north | :south { Vector { x: 1.0 } } else { Vector { y: 1.0 } }
  first = (from.along(along) / step).floor() - 4.0
  count = ((to - from).along(along) / step).to_int_clamped(0, 1000) + 10
  shore = List.filled_by(count, at => {
    distance = (first + F64(at)) * step

    // Each contour is roughened in its own way, so that the hills don't just echo the shore.
    rough = max(inland, 0.0)
      * (0.3 * (distance / 131.0 + inland).sin() + 0.1 * (distance / 37.0 - inland).sin())
    side.shoreline(along * distance) - side.seaward() * (inland + rough)
  })

  far = side.seaward() * -4000.0
  shore + [shore[count - 1] + far, shore[0] + far]
}

pub fn island_outline(island: Island, inland: F64) -> List<Vector> {
  List.filled_by(48, at => {
    angle = tau * F64(at) / 48.0
    rough = 1.0 + max(inland, 0.0) / 600.0 * (5.0 * angle + inland).sin()
    island.center + toward(angle) * max(0.0, island.reach(angle) * rough - inland)
  })
}

pub fn paint_land(pen: Pen, camera: Camera, chart: Chart, hours: F64) {
  each_contour(pen, camera, chart, -shallows, () => fill(pen, "rgb(120 225 215 / 0.2)"))
  each_contour(pen, camera, chart, -22.0, () => fill(pen, "rgb(150 235 220 / 0.24)"))
  each_contour(
    pen,
    camera,
    chart,
    -7.0 - 4.0 * (hours * 1.3).sin(),
    () => fill(pen, "rgb(255 255 255 / 0.6)"),
  )
  paint_terrace(pen, camera, chart, 0.0, "#e9d29c", "#9a9a86", "#5d6b78")
  paint_terrace(pen, camera, chart, 16.0, "#d8b273", "#6f8668", "#78889a")
  paint_terrace(pen, camera, chart, 58.0, "#cb9a5c", "#5e7a60", "#b5c6d4")
  paint_terrace(pen, camera, chart, 135.0, "#bb824d", "#75886f", "#dce9f1")
  paint_terrace(pen, camera, chart, 300.0, "#a86d42", "#97a18e", "#f2f8fb")
  paint_ice_shelf(pen, camera)
  if camera.sees(chart.anchorage, 900.0) { paint_port(pen, chart.anchorage, hours) }
}

// Makes a path of each piece of land in sight, and has `paint` fill it.
fn each_contour(pen: Pen, camera: Camera, chart: Chart, inland: F64, paint: fn()) {
  for side in Side.all {
    if not camera.sees(side.shoreline(camera.center), 400.0) and is_offshore(camera.center, side) {
      continue
    }

    polygon(pen, mainland(side, inland, camera.top_left(), camera.bottom_right()))
    paint()
  }

  for island in chart.sea.islands {
    if inland > island.radius * 0.7 or not camera.sees(island.center, island.radius * 2.0) {
      continue
    }

    polygon(pen, island_outline(island, inland))
    paint()
  }
}

fn is_offshore(place: Vector, side: Side) -> Bool {
  (place - side.shoreline(place)).along(side.seaward()) > 0.0
}

// The land runs from desert in the north, through moor, to snow in the south.
fn paint_terrace(
  pen: Pen,
  camera: Camera,
  chart: Chart,
  inland: F64,
  desert: Str,
  moor: Str,
  snow: Str,
) {
  climate = pen.create_linear_gradient(0, 500, 0, coast.length - 1200.0)
  climate.add_color_stop(0, desert)
  climate.add_color_stop(0.55, moor)
  climate.add_color_stop(1, snow)
  each_contour(pen, camera, chart, inland, () => {
    pen.fill_style = climate
    pen.fill()
    stroke(pen, "rgb(20 30 40 / 0.12)", 2.0)
  })
}

fn paint_ice_shelf(pen: Pen, camera: Camera) {
  if camera.bottom_right().y < coast.length - 200.0 { return }

  for (inland, color) in [
    (-2.0, "#7cc4e0"), (12.0, "#d5ebf5"), (70.0, "#e6f3fa"), (190.0, "#f6fbfe"),
  ] {
    polygon(pen, mainland(:south, inland, camera.top_left(), camera.bottom_right()))
    fill(pen, color)
  }
}

fn paint_port(pen: Pen, anchorage: Vector, hours: F64) {
  circle(pen, anchorage, anchorage_radius)
  fill(pen, "rgb(140 255 200 / 0.13)")
  dash(pen, "rgb(170 255 215 / 0.8)", 3.0, 14.0, 14.0)
  for buoy in 0..12 {
    place = anchorage + toward(tau * F64(buoy) / 12.0) * anchorage_radius
    glow(pen, place, 20.0, "150 255 200", 0.3 + 0.3 * (hours * 2.0 - F64(buoy)).sin())
    circle(pen, place, 6.0)
    fill(pen, "#c9ffe4")
  }

  for pier in [-150.0, -20.0, 120.0] {
    foot = Side.north.shoreline(anchorage + Vector { x: pier })
    pen.fill_style = "#6b4a35"
    pen.fill_rect(foot.x - 7.0, foot.y - 14.0, 14, 84)
  }

  for row in 0..5 {
    for column in row - 10..=10 - row { paint_house(pen, anchorage, row, column) }
  }
}

fn paint_house(pen: Pen, anchorage: Vector, row: Int, column: Int) {
  if noise(row, column) < 0.18 { return }

  plot =
    Side.north.shoreline(anchorage + Vector { x: F64(column) * 38.0 + 8.0 * noise(column, row, 1) })
  (x, y) = (plot.x, plot.y - 50.0 - F64(row) * 40.0 - 8.0 * noise(column, row, 2))
  width = 20.0 + 10.0 * noise(column, row, 3)
  pen.fill_style = tint("60 30 10", 0.28)
  pen.fill_rect(x + 4.0, y + 4.0, width, 24)
  pen.fill_style = "#fff6e6"
  pen.fill_rect(x, y, width, 24)
  pen.fill_style = if noise(column, row, 4) < 0.75 { "#c4573a" } else { "#3b87a8" }
  pen.fill_rect(x - 1.0, y - 1.0, width + 2.0, 15)
}
