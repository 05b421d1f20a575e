// How the page words its figures and its news.
import ./rules/logbook { Event }
import ./rules/plan { Refusal, first_hour, last_hour }
import ./rules/skip { Skip }
import ./rules/vector { Vector }
import ./rules/voyage { Voyage }

const units_per_mile = 25.0

pub fn tons(amount: Int) -> Text { "{amount.with_commas()} t" }

// This rounds down, so that a delivery never looks as if it reached a mark that it missed.
pub fn millions(amount: Int) -> Text { "{amount / 1_000_000}.{amount / 100_000 % 10}" }

pub fn time(minutes: Int) -> Text {
  "Day {minutes / 1440 + 1}, {(minutes / 60 % 24).zero_pad(2)}:{(minutes % 60).zero_pad(2)}"
}

// The clock shows only whole hours.
pub fn clock(minutes: Int) -> Text { time(minutes / 60 * 60) }

pub fn duration(minutes: Int) -> Text {
  (days, hours) = (minutes / 1440, minutes / 60 % 24)
  "{days.with_noun("day")} and {hours.with_noun("hour")}"
}

pub fn miles(way: Vector) -> Text { "{(way.length() / units_per_mile).to_fixed(0)} nm" }

// The other events need no notice, since the advice tells of them for as long as they matter.
pub fn news(event: Event) -> Text? {
  match event {
    :made_fast => "The tow is made fast."
    :rolled(tons_lost) => "The berg rolled, and {tons(tons_lost)} broke off."
    :cast_off | :began_rocking | :grounded => none
  }
}

pub fn skip_news(skip: Skip) -> Text {
  var said = "Skipped {span(skip.minutes)}, and lost {tons(skip.tons_lost)}."
  if skip.was_aground { said.add(" She was aground.") }
  if skip.ends_in_warning() { said.add(" Now she's rocking.") }
  said
}

fn span(minutes: Int) -> Text {
  parts = [(minutes / 60, "hour"), (minutes % 60, "minute")].filter(((count, _)) => count > 0)
  parts.map(((count, unit)) => count.with_noun(unit)).join(" and ")
}

pub fn reason(refusal: Refusal, voyage: Voyage) -> Text {
  match refusal {
    :plan_is_full => "A plan holds eight orders. Remove one to make room."
    :hour_is_past =>
      "An order has to be later than now, so {time(first_hour(voyage) * 60)} at the earliest."
    :hour_is_too_far =>
      "An order can be 48 hours ahead, so {time(last_hour(voyage) * 60)} at the latest."
    :hour_is_taken => "There's already an order for that hour."
    :no_such_course => "A course is a whole number from 0 to 359."
  }
}

expect news(:rolled(260_552)) == "The berg rolled, and 260,552 t broke off."
expect millions(5_499_999) == "5.4" and millions(12_000_000) == "12.0"
expect clock(59) == "Day 1, 00:00" and clock(1440 + 14 * 60) == "Day 2, 14:00"
expect time(3 * 1440 + 141) == "Day 4, 02:21"
expect duration(4 * 1440 + 90) == "4 days and 1 hour"

expect span(1) == "1 minute"
  and span(48 * 60) == "48 hours"
  and span(100) == "1 hour and 40 minutes"

expect miles(Vector { x: 300.0, y: -400.0 }) == "20 nm"
