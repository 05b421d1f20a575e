// The view from above, from the water up.
import browser
import ../camera { Camera }
import ../rules/voyage { Voyage }
import ./land { paint_land }
import ./strokes { Pen }
import ./water { paint_gale, paint_water, paint_waves }

pub fn paint_scene(pen: Pen, camera: Camera, voyage: Voyage) {
  chart = voyage.contract.chart()
  hours = voyage.hours()
  corner = camera.top_left()
  pen.save()
  pen.scale(camera.scale(), camera.scale())
  pen.translate(-corner.x, -corner.y)
  paint_water(pen, camera, chart.sea, hours)
  paint_waves(pen, camera, chart.weather, hours)
  paint_land(pen, camera, chart, hours)
  for gale in chart.weather.gales { paint_gale(pen, camera, gale, hours) }
  pen.restore()
}
