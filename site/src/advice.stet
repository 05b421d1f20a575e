// The one thing that the player most needs to know just now.
import ./rules/forecast { Forecast }
import ./rules/ice { warning_minutes }
import ./rules/lap
import ./rules/voyage { Voyage }
import ./rules/wear { eddy_melt }

// These are where the advice starts to mention the berg's stability, an eddy and the wind.
pub const low_stability = 25
const notable_melt = 0.4
const notable_wind = 110.0

// The advice goes on saying "Aground!" for this long after a blow, to last until the next.
const grinding_minutes = 2 * 60

// `urgent` is kept for the advice to stop, so that its look is the signal.
pub type Tone = calm | caution | alarm | urgent
pub data Advice { tone: Tone, headline: Text, detail: Text }

// `is_first_tow` says that the line has only just been made fast for the first time.
pub fn advise(
  voyage: Voyage,
  forecast: Forecast,
  is_engine_stopped: Bool,
  is_first_tow: Bool = false,
) -> Advice {
  is_towing = voyage.tow.line is :fast(_)
  match voyage.ice.balance {
    :rolling(_) =>
      say(:alarm, "She's rolling!", "The line is off. Circle her again once she settles.")
    :rocking(minutes) =>
      rocking_advice(voyage, forecast, is_engine_stopped, warning_minutes - minutes)
    :upright if is_towing and is_first_tow =>
      mention_planning(towing_advice(voyage, forecast, is_engine_stopped))
    :upright if is_towing => towing_advice(voyage, forecast, is_engine_stopped)
    :upright => circling_advice(voyage)
  }
}

fn rocking_advice(
  voyage: Voyage,
  forecast: Forecast,
  is_engine_stopped: Bool,
  minutes_left: Int,
) -> Advice {
  countdown = "She rolls in {minutes_left.ceil_div(60)} h"
  if voyage.tow.line is not :fast(_) {
    say(:alarm, "Rocking! {countdown}", "She'll throw off any line that you lay.")
  } else if voyage.is_time_to_stop() {
    instruction = if is_engine_stopped { "Keep the engine stopped." } else { "Stop the engine!" }
    say(:urgent, "{instruction} {countdown}", "Hauling as she goes over tears off more ice.")
  } else if voyage.was_aground_within(grinding_minutes)
      or forecast.minutes_to_grounding is not none {
    say(:alarm, "Rocking! {countdown}", "Turn away from the shore, and be ready to stop.")
  } else {
    say(:alarm, "Rocking! {countdown}", "Tow on, and be ready to stop.")
  }
}

fn circling_advice(voyage: Voyage) -> Advice {
  match voyage.tow.line {
    :circling(laid) if laid.percent() >= 10 => say(
      :calm,
      "Laying the line: {laid.percent()}%",
      "Keep going round, and stay inside the ring.",
    )
    _ if voyage.tow.to_tug().length() > lap.range =>
      say(:caution, "Get back to the berg", "The line can only be laid inside the yellow ring.")
    _ => say(:calm, "Circle the berg to make fast", "Drag round it, or press ↑ and steer with ← →.")
  }
}

fn towing_advice(voyage: Voyage, forecast: Forecast, is_engine_stopped: Bool) -> Advice {
  (chart, hours) = (voyage.contract.chart(), voyage.hours())
  melt = eddy_melt(chart.sea, voyage.tow.berg, voyage.ice.shape, hours)
  if voyage.was_aground_within(grinding_minutes) {
    say(:alarm, "Aground!", "Ice is breaking off. Haul her away from the shore.")
  } else if forecast.minutes_to_grounding is some(minutes) {
    say(:alarm, "Aground in {minutes.ceil_div(60)} h", "Turn now. She takes hours to come round.")
  } else if is_engine_stopped {
    say(:caution, "The engine is stopped", "She's drifting, and still melting.")
  } else if melt.any(meters => meters > notable_melt) {
    say(:caution, "Warm water", "The side that faces the eddy is melting fast.")
  } else if voyage.ice.shape.stability() < low_stability {
    say(:caution, "She's getting top-heavy", "Much narrower, and she'll start to rock.")
  } else if chart.weather.wind_at(voyage.tow.tug.position, hours).length() > notable_wind {
    say(:caution, "Gale", "The wind is blowing the tug off its course.")
  } else {
    say(
      :calm,
      "Tow her north to {voyage.contract.terms().port}",
      "The dots show where she'll go on this {if forecast.has_orders { "plan" } else { "course" }}.",
    )
  }
}

fn mention_planning(advice: Advice) -> Advice {
  detail = if advice.tone == :alarm {
    "Turn away now, or press Plan to find a way clear."
  } else {
    "Press Plan to try your turns before you make them."
  }

  say(advice.tone, advice.headline, detail)
}

fn say(tone: Tone, headline: Str, detail: Str) -> Advice { Advice { tone, headline, detail } }
