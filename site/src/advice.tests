import ./rules/contract { Contract }
import ./rules/forecast { forecast }
import ./rules/pilot
import ./rules/plan { straight_route }
import ./rules/tug { Helm }
import ./rules/voyage { sail_until }

const all_clear = Forecast { track: [] }

fn headline(voyage: Voyage) -> Text { advise(voyage, all_clear, false).headline }

test "the advice follows a voyage from the first lap to a roll" {
  expect headline(Voyage(:cold_river)) == "Circle the berg to make fast"
  half_way =
    sail_until(:cold_river, [], it => it.tow.line is :circling(laid) and laid.swept() >= 180)
  expect headline(half_way) == "Laying the line: 50%"
  expect headline(sail_until(:cold_river, [], it => it.minutes == 600))
    == "Tow her north to Port Amparo"
  expect headline(sail_until(:cold_river, [], it => it.minutes == 1800)) == "Warm water"
  expect headline(sail_until(:cold_river, [], it => it.ice.rolls == 1)) == "She's rolling!"
}

test "a stopped engine outranks warm water, a top-heavy berg and a gale" {
  (top_heavy, melting) = (straight_route(:cold_river, 3, 6), straight_route(:cold_river, 3, 18))
  expect top_heavy.ice.shape.stability() == 23 and melting.ice.shape.stability() == 6
  for (voyage, wanted) in [
    (top_heavy, "She's getting top-heavy"),
    (melting, "Warm water"),
    (straight_route(:kettles, 4, 18), "Gale"),
  ] {
    expect advise(voyage, forecast(voyage, Helm { power: 1.0 }), false).headline == wanted
    expect advise(voyage, forecast(voyage, Helm {}), true).headline == "The engine is stopped"
  }
}

test "a first tow's advice mentions planning, but keeps its headline and never hides a warning" {
  towing = sail_until(:cold_river, [], it => it.minutes == 600)
  for outlook in [all_clear, Forecast { track: [], minutes_to_grounding: 61 }] {
    (usual, first) =
      (advise(towing, outlook, false), advise(towing, outlook, false, is_first_tow: true))
    expect says(first, "press Plan") and not says(usual, "press Plan")
    expect Advice { ..first, detail: usual.detail } == usual
  }

  for voyage in [
    Voyage(:cold_river),
    sail_until(:cold_river, [], it => it.ice.balance == :rocking(0)),
  ] {
    expect advise(voyage, all_clear, false, is_first_tow: true) == advise(voyage, all_clear, false)
  }
}

test "the countdown to a roll runs from seven hours to one, and outranks a grounding" {
  shoals = Forecast { track: [], minutes_to_grounding: 61 }
  first = sail_until(:cold_river, [], it => it.ice.balance == :rocking(0))
  last = sail_until(:cold_river, [], it => it.ice.balance == :rocking(419))
  expect advise(first, shoals, false).headline == "Rocking! She rolls in 7 h"
  expect advise(first, shoals, false).detail.starts_with("Turn away from the shore")
  expect advise(first, shoals, true).detail.starts_with("Turn away from the shore")
  expect advise(last, shoals, false).headline == "Stop the engine! She rolls in 1 h"
  expect advise(last, shoals, true).headline == "Keep the engine stopped. She rolls in 1 h"

  towing = sail_until(:cold_river, [], it => it.minutes == 600)
  expect advise(towing, shoals, false).headline == "Aground in 2 h"
  expect advise(towing, all_clear, true).headline == "The engine is stopped"
}

test "the advice is to tow on with 121 minutes left, and to stop with 120" {
  var voyage = sail_until(:cold_river, [], it => it.ice.balance == :rocking(299))
  helm = pilot.helm_for(voyage, [])
  expect advise(voyage, forecast(voyage, helm), false)
    == say(:alarm, "Rocking! She rolls in 3 h", "Tow on, and be ready to stop.")

  voyage.advance(helm)
  hauling = advise(voyage, forecast(voyage, helm), false)
  expect hauling.headline == "Stop the engine! She rolls in 2 h" and hauling.tone == :urgent

  stopped = advise(voyage, forecast(voyage, Helm {}), true)
  expect voyage.tow.is_taut() and stopped.tone == :urgent
  expect stopped.headline == "Keep the engine stopped. She rolls in 2 h"

  for _ in 0..110 { voyage.advance(Helm {}) }
  expect not voyage.tow.is_taut()
    and advise(voyage, all_clear, true).headline == "Keep the engine stopped. She rolls in 1 h"
}

test "with 300 minutes left, the advice is to turn away from a shore that's ahead or that she's on" {
  turn_away =
    say(:alarm, "Rocking! She rolls in 5 h", "Turn away from the shore, and be ready to stop.")
  afloat = sail_until(:cold_river, [], it => it.ice.balance == :rocking(120))
  expect advise(afloat, Forecast { track: [], minutes_to_grounding: 600 }, false) == turn_away

  // It was a grounding that unbalanced this one.
  grinding = sail_until(:teeth, [], it => it.ice.balance == :rocking(120))
  expect grinding.was_aground_within(120) and advise(grinding, all_clear, false) == turn_away
}

test "nobody is told to stop for a berg that's rocking with the line off" {
  var voyage = sail_until(:cold_river, [], it => it.ice.balance == :rocking(300))
  voyage.cast_off()
  expect advise(voyage, all_clear, false)
    == say(:alarm, "Rocking! She rolls in 2 h", "She'll throw off any line that you lay.")
}

// Sails the straight route, and stops the engine in just the minutes when the advice says to.
fn delivered_on_advice(contract: Contract) -> Int {
  var voyage = Voyage(contract)
  while voyage.status == :underway {
    is_told_to_stop = voyage.ice.balance is :rocking(_)
      and says(advise(voyage, all_clear, false), "Stop the engine")
    voyage.advance(Helm {
      ..pilot.helm_for(voyage, []),
      power: if is_told_to_stop { 0.0 } else { 1.0 },
    })
  }

  voyage.ice.delivered
}

fn says(advice: Advice, words: Str) -> Bool {
  "{advice.headline} {advice.detail}".lower_ascii().contains(words.lower_ascii())
}

test "following the advice on the Cold River delivers more than never stopping" {
  var heedless = Voyage(:cold_river)
  while heedless.status == :underway {
    heedless.advance(Helm { ..pilot.helm_for(heedless, []), power: 1.0 })
  }

  expect delivered_on_advice(:cold_river) > heedless.ice.delivered > 6_000_000
}

test "in each minute of a warning under tow, the advice gives the hours and just one thing to do" {
  contract = each(Contract.cold_river, :kettles, :teeth)
  outlook = each(all_clear, Forecast { track: [], minutes_to_grounding: 17 * 60 })
  is_stopped = each(false, true)
  var voyage = sail_until(contract, [], it => it.ice.balance is :rocking(_))
  var earlier_tones = Set<Tone>()
  for minutes_left in reverse 1..=420 {
    wanted = if minutes_left <= 120 {
      if is_stopped { "keep the engine stopped" } else { "stop the engine" }
    } else if voyage.was_aground_within(120) or outlook != all_clear {
      "turn away"
    } else {
      "tow on"
    }

    advice = advise(voyage, outlook, is_stopped)
    instructions = ["tow on", "turn away", "stop the engine", "keep the engine stopped", "cast off"]
    expect instructions.filter(it => says(advice, it)) == [wanted]
    expect advice.headline.ends_with("rolls in {(minutes_left + 59) / 60} h")
    if minutes_left > 120 {
      earlier_tones.add(advice.tone)
    } else {
      // There's no time to read more than the headline, or to look for a change in it.
      expect advice.headline.lower_ascii().starts_with(wanted)
      expect not earlier_tones.has(advice.tone)
    }

    voyage.advance(Helm { ..pilot.helm_for(voyage, []), power: if is_stopped { 0.0 } else { 1.0 } })
  }

  expect voyage.ice.rolls == 1
}

test "a berg that's grinding on a skerry is said to be aground the whole time" {
  var voyage = sail_until(:teeth, [], it => it.is_aground)
  for _ in 0..8 * 60 {
    helm = pilot.helm_for(voyage, [])
    expect advise(voyage, forecast(voyage, helm), false).headline == "Aground!"
    voyage.advance(helm)
  }
}

test "on whatever course she's towed ashore, the advice doesn't flicker as she grinds there" (
  contract: Contract,
  degrees: u16,
) {
  set_time_limit(120s)
  helm = Helm { course: F64(degrees).to_radians(), power: 1.0 }
  var voyage = sail_until(contract, [], it => it.tow.line is :fast(_))
  while voyage.tow.line is :fast(_) and voyage.status == :underway and not voyage.is_aground {
    voyage.advance(helm)
  }

  // It's there at every blow, and then for at least the second that it takes to read.
  var shown_for = 0
  for _ in 0..4 * 60 {
    if voyage.tow.line is not :fast(_) or voyage.ice.balance != :upright { break }

    if advise(voyage, forecast(voyage, helm), false).headline == "Aground!" {
      shown_for += 1
    } else {
      expect not voyage.is_aground and (shown_for == 0 or shown_for >= 60)
      shown_for = 0
    }

    voyage.advance(helm)
  }
}

test "the advice moves on once she has been hauled clear" {
  var voyage = sail_until(:teeth, [], it => it.is_aground)
  astern = Helm { course: 2.0, power: 1.0 }
  for _ in 0..10 * 60 { voyage.advance(astern) }
  expect advise(voyage, forecast(voyage, astern), false).headline == "Tow her north to Cinder Bay"
}
