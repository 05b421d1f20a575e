// The paper chart of a contract's sea, before any route is drawn on it.
import browser
import math { tau }
import ../rules/berg { shallows }
import ../rules/coast { Side }
import ../rules/contract { Contract, anchorage_radius }
import ../rules/sea { Eddy, Sea, Stream }
import ../rules/vector { Vector, north, toward }
import ../rules/weather { Gale }
import ./colors { ink, paper_color, red_ink, shelf_white }
import ./land { island_outline, mainland }
import ./strokes { Pen, circle, dash, fill, glow, label, path, polygon, stroke }
import ./water { eddy_arm, stream_band }

// The chart shows this much, which is the sea and a margin of land. Its canvas has the same shape.
const top_left = Vector { x: -300.0, y: -420.0 }
const extent = Vector { x: 3800.0, y: 6650.0 }

// A chart that's being drawn this many pixels wide, with its top left corner at this pixel.
pub data Sheet { width: F64, corner: Vector = Vector {} }

pub fn Sheet.scale(self) -> F64 { @width / extent.x }
pub fn Sheet.height(self) -> F64 { extent.y * @scale() }
pub fn Sheet.at(self, place: Vector) -> Vector { @corner + (place - top_left) * @scale() }
pub fn Sheet.all_at(self, places: [Vector]) -> List<Vector> { places.map(place => @at(place)) }

// A small chart has no room for lettering.
pub fn Sheet.is_lettered(self) -> Bool { @width >= 220.0 }

pub fn Sheet.font_pixels(self, size: F64) -> F64 { size * max(@width / 400.0, 0.85) }

pub fn Sheet.font(self, style: Str, size: F64) -> Text {
  "{style} {@font_pixels(size).to_fixed(1)}px Palatino, Georgia, serif"
}

pub fn paint_paper(pen: Pen, sheet: Sheet, contract: Contract, hours: F64) {
  chart = contract.chart()
  pen.fill_style = paper_color
  pen.fill_rect(sheet.corner.x, sheet.corner.y, sheet.width + 1.0, sheet.height() + 1.0)
  paint_grid(pen, sheet)
  for stream in chart.sea.streams { paint_stream(pen, sheet, stream) }
  for eddy in chart.sea.eddies { paint_eddy(pen, sheet, eddy, hours) }

  // Each layer covers the one before, which hides the seams where two coasts meet.
  each_land(pen, sheet, chart.sea, -shallows, () => fill(pen, "rgb(110 175 185 / 0.35)"))
  each_land(pen, sheet, chart.sea, 0.0, () => stroke(pen, "#8a7446", 1.6))
  each_land(pen, sheet, chart.sea, 0.0, () => fill(pen, "#dcc392"))
  polygon(pen, sheet.all_at(mainland(:south, 0.0, top_left, top_left + extent)))
  stroke(pen, "#7d9bb0", 1.4)
  fill(pen, shelf_white)

  circle(pen, sheet.at(chart.anchorage), anchorage_radius * sheet.scale())
  fill(pen, "rgb(40 150 100 / 0.2)")
  dash(pen, "#1d7a52", 1.4, 3.0, 3.0)
  if sheet.is_lettered() {
    town = Vector { x: chart.anchorage.x, y: -220.0 }
    label(pen, contract.terms().port, sheet.at(town), sheet.font("bold", 15.0), ink, "#dcc392")
    paint_rose(pen, sheet.at(Vector { x: 3170.0, y: 5990.0 }), sheet.scale() * 150.0)
  }
}

fn each_land(pen: Pen, sheet: Sheet, sea: Sea, inland: F64, paint: fn()) {
  coasts = Side.all.map(side => mainland(side, inland, top_left, top_left + extent))
  for outline in coasts + sea.islands.map(island => island_outline(island, inland)) {
    polygon(pen, sheet.all_at(outline))
    paint()
  }
}

fn paint_grid(pen: Pen, sheet: Sheet) {
  for line in 0..12 {
    at = F64(line) * 500.0
    path(pen, sheet.all_at([Vector { x: 0.0, y: at }, Vector { x: coast.width, y: at }]))
    stroke(pen, "rgb(36 56 74 / 0.08)", 1.0)
    path(pen, sheet.all_at([Vector { x: at, y: 0.0 }, Vector { x: at, y: coast.length }]))
    stroke(pen, "rgb(36 56 74 / 0.08)", 1.0)
  }
}

fn paint_stream(pen: Pen, sheet: Sheet, stream: Stream) {
  rgb = if stream.speed > 0.0 { "60 145 200" } else { "110 85 160" }
  for part in [0.95, 0.55] {
    polygon(pen, sheet.all_at(stream_band(stream, part, 0.0, coast.length)))
    fill(pen, "rgb({rgb} / 0.14)")
  }

  for row in 1..14 {
    y = F64(row) * 410.0
    place = Vector { x: stream.x_at(y), y }
    ahead =
      (Vector { x: stream.x_at(y - 1.0), y: y - 1.0 } - place).unit() * (stream.speed.sign() * 55.0)
    path(pen, sheet.all_at([
      place - ahead - ahead.sideways(),
      place,
      place - ahead + ahead.sideways(),
    ]))
    stroke(pen, "rgb({rgb} / 0.7)", 1.3)
  }
}

fn paint_eddy(pen: Pen, sheet: Sheet, eddy: Eddy, hours: F64) {
  center = eddy.center(hours)
  glow(pen, sheet.at(center), eddy.radius * sheet.scale(), "232 110 60", 0.42)
  for arm in 0..3 {
    polygon(pen, sheet.all_at(eddy_arm(eddy, hours, tau * F64(arm) / 3.0)))
    fill(pen, "rgb(200 80 40 / 0.25)")
  }

  // An arrowhead on each side shows which way the water runs there.
  for side in [-1.0, 1.0] {
    place = center + Vector { x: side * eddy.radius * 0.62 }
    ahead = Vector { y: side * eddy.swirl.sign() * 55.0 }
    polygon(pen, sheet.all_at([
      place + ahead,
      place - ahead + ahead.sideways(),
      place - ahead - ahead.sideways(),
    ]))
    fill(pen, "rgb(170 62 30 / 0.7)")
  }
}

pub fn paint_gale(pen: Pen, sheet: Sheet, gale: Gale, hours: F64) {
  circle(pen, sheet.at(gale.center(hours)), gale.radius * sheet.scale())
  fill(pen, "rgb(40 50 70 / 0.16)")
  dash(pen, "rgb(40 50 70 / 0.5)", 1.0, 4.0, 3.0)
}

// A compass rose, whose northern point is red.
fn paint_rose(pen: Pen, center: Vector, radius: F64) {
  for quarter in 0..4 {
    point = toward(north + tau * F64(quarter) / 4.0) * radius
    polygon(pen, [
      center + point,
      center + point.sideways() * 0.24,
      center - point.sideways() * 0.24,
    ])
    fill(pen, if quarter == 0 { red_ink } else { ink })
  }
}
