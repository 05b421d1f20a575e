// The marks over the sea that help the player to plan. They're drawn in the window's pixels.
import browser
import ../camera { Camera }
import ../rules/forecast { Forecast }
import ../rules/vector { Vector, toward }
import ./colors { gold }
import ./strokes { Pen, circle, dash, fill, label, path, polygon, stroke }

const font = "600 12px system-ui, sans-serif"
const halo = "rgb(6 22 38 / 0.75)"
const clear_water = "#d9fff0"
const danger = "#ff8f7d"

pub fn paint_forecast(pen: Pen, camera: Camera, forecast: Forecast, berg_radius: F64) {
  // Whatever hour is written, it's beside the place where the forecast has the berg at that hour.
  claim before label(_, text, at, _, _, _) {
    text == "Aground" or any hour, place in forecast.track {
      text == "+{hour} h" and identical(at, camera.to_screen(place) + Vector { x: 38.0 })
    }
  }

  track = forecast.track.map(place => camera.to_screen(place))
  radius = berg_radius * camera.scale()
  will_ground = forecast.minutes_to_grounding is not none
  color = if will_ground { danger } else { clear_water }

  // Marks that would fall on the berg itself are left out.
  is_clear = track.map(point => point.distance_to(track[0]) > radius + 14.0)
  first = is_clear.find(true) else return
  path(pen, track[first..])
  dash(pen, color, 3.0, 0.1, 9.0)
  for hour in 6..track.size by 6 {
    if not is_clear[hour] or (will_ground and hour == track.size - 1) { continue }
    circle(pen, track[hour], 4.5)
    fill(pen, color)
    label(pen, "+{hour} h", track[hour] + Vector { x: 38.0 }, font, color, halo)
  }

  if will_ground {
    end = track[track.size - 1]
    circle(pen, end, radius)
    fill(pen, "rgb(255 110 90 / 0.22)")
    stroke(pen, danger, 2.0)
    label(pen, "Aground", end, font, "#fff", halo)
  }
}

// A chevron ahead of the tug shows the course that's been set.
pub fn paint_course(pen: Pen, camera: Camera, tug: Vector, course: F64) {
  ahead = toward(course)
  tip = camera.to_screen(tug + ahead * 52.0) + ahead * 8.0
  path(pen, [
    tip - ahead * 7.0 - ahead.sideways() * 7.0,
    tip,
    tip - ahead * 7.0 + ahead.sideways() * 7.0,
  ])
  stroke(pen, "rgb(255 255 255 / 0.85)", 2.5)
}

// Points the way back to a berg that has gone out of sight.
pub fn paint_way_back(pen: Pen, camera: Camera, tug: Vector, berg: Vector) {
  if camera.sees(berg, 0.0) { return }

  back = (berg - tug).unit()
  base = camera.to_screen(tug) + back * 110.0
  polygon(pen, [base + back * 16.0, base + back.sideways() * 9.0, base - back.sideways() * 9.0])
  fill(pen, gold)
  label(pen, "Berg", base - back * 20.0, font, gold, halo)
}
