// Where the berg will go if the helm is left alone.
import ./berg { Bulk }
import ./contract
import ./tug { Helm }
import ./vector { Vector }
import ./voyage { Voyage }

pub const hours_ahead = 18

// The forecast takes longer steps than the voyage does, so that it can be made for every frame.
const steps_an_hour = 10

// `track` has the berg's place now and after each hour. It stops short if the berg grounds.
pub data Forecast { track: List<Vector>, minutes_to_grounding: Int? = none }

// This takes the berg as it is, and doesn't foresee melting or a roll.
pub fn forecast(voyage: Voyage, helm: Helm) -> Forecast {
  chart = voyage.contract.chart()
  bulk = Bulk.of(voyage.ice.shape)
  step_hours = 1.0 / F64(steps_an_hour)
  var tow = copy voyage.tow
  var track: List<Vector> = [tow.berg.position]
  for step in 0..hours_ahead * steps_an_hour {
    now = voyage.hours() + F64(step) * step_hours
    if tow.move(chart.sea, chart.weather, bulk, helm, now, step_hours) is not none {
      track.push(tow.berg.position)
      return Forecast { track, minutes_to_grounding: (step + 1) * 60 / steps_an_hour }
    }

    if (step + 1) % steps_an_hour == 0 { track.push(tow.berg.position) }
    if tow.berg.position.distance_to(chart.anchorage) <= contract.anchorage_radius { break }
  }

  Forecast { track }
}
