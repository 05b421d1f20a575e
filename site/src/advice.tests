import ./rules/forecast { forecast }
import ./rules/pilot
import ./rules/voyage { sail_until }

const all_clear = Forecast { track: [] }

fn headline(voyage: Voyage) -> Text { advise(voyage, all_clear, false).headline }

test "the advice follows a voyage from the first lap to a roll" {
  expect headline(Voyage(:cold_river)) == "Circle the berg to make fast"
  half_way = sail_until(:cold_river, [], it => it.tow.line is :circling(laid) and laid.swept >= 180)
  expect headline(half_way) == "Laying the line: 50%"
  expect headline(sail_until(:cold_river, [], it => it.minutes == 600))
    == "Tow her north to Port Amparo"
  expect headline(sail_until(:cold_river, [], it => it.minutes == 1800)) == "Warm water"
  expect headline(sail_until(:cold_river, [], it => it.ice.rolls == 1)) == "She's rolling!"
}

test "the countdown to a roll runs from seven hours to one, and outranks a grounding" {
  shoals = Forecast { track: [], minutes_to_grounding: 61 }
  first = sail_until(:cold_river, [], it => it.ice.balance == :rocking(0))
  last = sail_until(:cold_river, [], it => it.ice.balance == :rocking(419))
  expect advise(first, shoals, false).headline == "Rocking! She rolls in 7 h"
  expect advise(first, shoals, false).detail.starts_with("Stop the engine")
  expect advise(first, shoals, true).detail.starts_with("The line is still taut")
  expect advise(last, shoals, true).headline == "Rocking! She rolls in 1 h"
  expect advise(last, shoals, true).detail.starts_with("Keep the line slack")

  towing = sail_until(:cold_river, [], it => it.minutes == 600)
  expect advise(towing, shoals, false).headline == "Aground in 2 h"
  expect advise(towing, all_clear, true).headline == "The engine is stopped"
}

test "a berg that's grinding on a skerry is said to be aground the whole time" {
  var voyage = sail_until(:teeth, [], it => it.is_aground)
  for _ in 0..8 * 60 {
    helm = pilot.helm_for(voyage, [])
    expect advise(voyage, forecast(voyage, helm), false).headline == "Aground!"
    voyage.advance(helm)
  }
}
