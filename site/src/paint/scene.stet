// The view from above, from the water up.
import browser
import ../camera { Camera }
import ../rules/berg { Bulk }
import ../rules/passage { Passage }
import ../rules/tow { Tow }
import ./iceberg { paint_berg, paint_melting, paint_splash, paint_wreckage }
import ./land { paint_land }
import ./strokes { Pen }
import ./tugboat { paint_cable, paint_laid_line, paint_lap_ring, paint_tug, paint_wake }
import ./water { paint_gale, paint_water, paint_waves }

// `tow` and `hours` are for this very frame, which may fall between two of the voyage's minutes.
pub fn paint_scene(pen: Pen, camera: Camera, passage: Passage, tow: Tow, hours: F64) {
  chart = passage.voyage.contract.chart()
  corner = camera.top_left()
  pen.save()
  pen.scale(camera.scale(), camera.scale())
  pen.translate(-corner.x, -corner.y)
  paint_water(pen, camera, chart.sea, hours)
  paint_waves(pen, camera, chart.weather, hours)
  paint_wake(pen, passage.wake)
  for entry in passage.logbook.entries { paint_wreckage(pen, chart.sea, entry, hours) }
  paint_land(pen, camera, chart, hours)
  for gale in chart.weather.gales { paint_gale(pen, camera, gale, hours) }
  if passage.voyage.status != :lost { paint_tow(pen, passage, tow, hours) }
  paint_tug(pen, tow.tug)
  pen.restore()
}

fn paint_tow(pen: Pen, passage: Passage, tow: Tow, hours: F64) {
  (ice, shape) = (passage.voyage.ice, passage.last_shape)
  match tow.line {
    :fast(_) => paint_cable(pen, tow, shape, hours)
    :circling(laid) => paint_laid_line(pen, tow, laid, Bulk.of(shape).radius + 55.0)
    :loose => {}
  }

  paint_berg(pen, tow.berg, shape, ice.balance, ice.rolls, hours)
  paint_melting(pen, passage.voyage.contract.chart().sea, tow.berg, shape, hours)
  if ice.balance is :rolling(minutes) {
    paint_splash(pen, tow.berg.position, minutes)
  } else if tow.line is not :fast(_) and passage.voyage.status == :underway {
    paint_lap_ring(pen, tow)
  }
}
