// Where the berg will go if the helm is left alone, or left to the plan.
import ./berg { Bulk }
import ./contract
import ./plan { Order }
import ./tug { Helm }
import ./vector { Vector }
import ./voyage { Voyage }

pub const hours_ahead = 18

// The forecast takes longer steps than the voyage does, so that it can be made for every frame.
const step_minutes = 6

// `track` has the berg's place now and after each hour. It stops short if the berg grounds.
pub data Forecast {
  track: List<Vector>,
  minutes_to_grounding: Int? = none,
  has_orders: Bool = false,
}

// This takes the berg as it is, and doesn't foresee melting or a roll.
pub fn forecast(voyage: Voyage, helm: Helm, orders: [Order] = []) -> Forecast {
  chart = voyage.contract.chart()
  bulk = Bulk.of(voyage.ice.shape)
  has_orders = not orders.is_empty()
  var tow = copy voyage.tow, ahead = 0
  var track: List<Vector> = [tow.berg.position]
  while ahead < hours_ahead * 60 {
    minute = voyage.minutes + ahead
    in_force = orders.last_where(order => order.hour * 60 <= minute)?.helm() else helm

    // A step stops short at an order, or the dots would shiver as the steps slid past it.
    var step = step_minutes - ahead % step_minutes
    if orders.first_where(order => order.hour * 60 > minute) is some(next) {
      step = min(step, next.hour * 60 - minute)
    }

    ahead += step
    (now, hours) = (F64(minute) / 60.0, F64(step) / 60.0)
    if tow.move(chart.sea, chart.weather, bulk, in_force, now, hours) is not none {
      track.push(tow.berg.position)
      return Forecast { track, minutes_to_grounding: ahead, has_orders }
    }

    if ahead % 60 == 0 { track.push(tow.berg.position) }
    if tow.berg.position.distance_to(chart.anchorage) <= contract.anchorage_radius { break }
  }

  Forecast { track, has_orders }
}
