// One voyage, which goes forward a minute at a time.
import math { tau }
import random
import ./berg { Berg, Bulk, wedge_angle }
import ./contract { Contract, anchorage_radius }
import ./ice { Ice, warning_minutes }
import ./lean { is_level, leans }
import ./shape { Share, wedge_count }
import ./tow { Tow, is_laid_by_rule }
import ./tug { Helm, Tug, fender }
import ./vector { Vector }
import ./wear

// A berg goes to pieces once it's down to this much of its starting weight.
pub const breakup_percent = 15

// Only the minute of a roll decides what it costs, and a berg that's left idle goes on melting. So
// the time to stop comes when this much of the warning is left.
const stopping_minutes = 2 * 60

pub type Status = underway | delivered | lost

pub type Voyage {
  pub readonly contract: Contract,
  pub readonly ice: Ice,
  pub readonly tow: Tow,
  pub readonly minutes: Int = 0,
  pub readonly status: Status = :underway,
  pub readonly is_aground: Bool = false,
  last_aground: Int? = none,
}
  claim @ice.starting_tons == @contract.terms().tons

  // Nothing is delivered along the way, and at the end every ton has been accounted for.
  claim @status == :delivered or @ice.delivered == 0
  claim @status == :underway
    or @ice.delivered + @ice.melted + @ice.broken_off == @contract.terms().tons

  // No line stays on a rolling berg.
  claim if @ice.balance is :rolling(_) { @tow.line is :loose }

pub fn Voyage.new(contract: Contract) -> Voyage {
  claim result.status == :underway and result.minutes == 0 and result.tow.line is :loose
  claim result.ice.afloat() == contract.terms().tons and result.ice.balance == :upright

  start = contract.chart().start
  Voyage {
    contract,
    ice: Ice(contract.terms().tons, rough_outline(contract, 0)),
    tow: Tow {
      berg: Berg { position: start },
      tug: Tug { position: start + Vector { x: -230.0, y: 40.0 } },
    },
  }
}

// The lumpy oval that a contract's berg shows after this many rolls.
fn rough_outline(contract: Contract, rolls: Int) -> List<Share> {
  claim result.size == wedge_count

  var rng = random.stream(Int(contract) + 7, rolls)
  (long_way, lumps) = (tau * rng.float(), tau * rng.float())
  List.filled_by(wedge_count, wedge => {
    angle = wedge_angle(wedge)
    reach = 1.0
      + 0.16 * (2.0 * angle + long_way).cos()
      + 0.07 * (3.0 * angle + lumps).cos()
      + 0.12 * rng.float()
    (1000.0 * reach * reach).to_int_clamped(1, 10_000)
  })
}

pub fn Voyage.hours(self) -> F64 { F64(@minutes) / 60.0 }

pub fn Voyage.to_anchorage(self) -> Vector { @contract.chart().anchorage - @tow.berg.position }

// Each blow breaks off the ice that struck, so a berg that's grinding on a shore touches it only
// now and then.
pub fn Voyage.was_aground_within(self, minutes: Int) -> Bool {
  @last_aground is some(minute) and @minutes - minute <= minutes
}

// Only then can the voyage be hurried or skipped. Nobody should race through a warning, or try to
// circle at three times the speed.
pub fn Voyage.is_in_steady_tow(self) -> Bool {
  @status == :underway and @tow.line is :fast(_) and @ice.balance == :upright
}

// Whether she's under tow, in the last two hours of a warning.
pub fn Voyage.is_time_to_stop(self) -> Bool {
  claim result == (@tow.line is :fast(_) and @ice.balance is :rocking(rocked) and rocked >= 5 * 60)

  @tow.line is :fast(_)
    and @ice.balance is :rocking(minutes)
    and warning_minutes - minutes <= stopping_minutes
}

// What the next minute would do to the berg and the tug, if there were no cable between them.
spec fn Voyage.berg_alone(self) -> Berg {
  current = @contract.chart().sea.current_at(@tow.berg.position, @hours())
  @tow.berg.drifted(Bulk.of(@ice.shape), current, Vector {}, 1.0 / 60.0)
}

spec fn Voyage.tug_alone(self, helm: Helm) -> Tug {
  @tow.tug.steamed(helm, @weather_on_tug(), 1.0 / 60.0)
}

spec fn Voyage.weather_on_tug(self) -> Vector {
  @contract.chart().weather.force_at(@tow.tug.position, @hours())
}

spec fn Voyage.is_in_anchorage(self) -> Bool {
  @tow.berg.position.distance_to(@contract.chart().anchorage) <= 280.0
}

// The claims write out their figures, so that a change to a constant breaks a proof.
pub fn Voyage.advance(edit self, helm: Helm) {
  claim if old @status != :underway { identical(self, old self) }

  // The cable never pushes. The force on each end is only ever toward the other.
  spec to_tug = old @tow.tug.position - old @tow.berg.position
  spec to_berg = old @tow.berg.position - old @tow.tug.position
  claim before Berg.drift(_, _, _, force, _) { leans(force, Vector {}, to_tug) }
  claim before Tug.steam(_, _, force, _) { leans(force, old @weather_on_tug(), to_berg) }

  // A line that's slack, or that's off the berg in this minute, has no force on either.
  claim if Tow { ..old @tow, line: @tow.line }.is_slack() {
    every Berg.drift(_, _, _, force, _) returned _ { force == Vector {} }
      and every Tug.steam(_, _, force, _) returned _ { is_level(force, old @weather_on_tug()) }
  }

  // Nor does anything else in the minute drive them apart, short of a collision or a roll.
  claim if old @status == :underway and not @is_aground and @ice.rolls == old @ice.rolls {
    leans(@tow.berg.velocity, old @berg_alone().velocity, to_tug)
  }

  // Unless the berg is aground, nothing but its own velocity moves it.
  claim if old @status == :underway and not @is_aground {
    identical(@tow.berg.position, old @tow.berg.position + @tow.berg.velocity * (1.0 / 60.0))
  }

  claim if old @status == :underway
      and every Tug.fend_off(_, shore) returned _ { shore.clearance >= fender } {
    leans(@tow.tug.velocity, old @tug_alone(helm).velocity, to_berg)
  }

  // A berg rolls only at the end of seven hours' warning, and the roll throws off the line.
  claim @ice.rolls == old @ice.rolls or @ice.rolls == old @ice.rolls + 1
  claim if @ice.rolls > old @ice.rolls {
    old @ice.shape.is_unstable()
      and old @ice.balance is :rocking(minutes)
      and minutes + 1 >= 7 * 60
      and @tow.line is :loose
  }

  // A roll breaks off 10% if the engine is running and the line is taut, and otherwise 3%.
  spec percent = if helm.power > 0.0 and old @tow.is_taut() { 10 } else { 3 }
  claim if @ice.rolls > old @ice.rolls {
    any Ice.keep_balance(rolled, _, _) returned _ {
      rolled.broken_off == old @ice.broken_off + old @ice.afloat() * percent / 100
    }
  }

  // So no wind or current can add to what it costs a skipper who has stopped or cast off. Only a
  // shore, or going to pieces, can break off more in that minute.
  claim if @ice.rolls > old @ice.rolls and (helm.power == 0.0 or old @tow.line is not :fast(_)) {
    @is_aground
      or @status == :lost
      or @ice.broken_off == old @ice.broken_off + old @ice.afloat() * 3 / 100
  }

  // An unstable berg does rock, and does roll once the warning is over, and settles two hours
  // later. A stable one stays upright.
  claim if @status == :underway {
    match old @ice.balance {
      :rolling(minutes) =>
        @ice.balance == (if minutes + 1 < 2 * 60 { :rolling(minutes + 1) } else { :upright })
      _ if not old @ice.shape.is_unstable() => @ice.balance == :upright
      :upright => @ice.balance == :rocking(0)
      :rocking(minutes) if minutes + 1 < 7 * 60 => @ice.balance == :rocking(minutes + 1)
      :rocking(_) => @ice.balance == :rolling(0) and @ice.rolls > old @ice.rolls
    }
  }

  // The warning is counted in the voyage's own minutes, and starts from nothing.
  claim if old @status == :underway { @minutes == old @minutes + 1 }
  claim if old @status == :underway and @ice.balance is :rocking(minutes) {
    minutes == 0 or old @ice.balance is :rocking(before) and minutes == before + 1
  }

  // Unless the berg is rolling, a whole turn round it makes the line fast, and nothing else does.
  claim if old @status == :underway {
    if @ice.rolls > old @ice.rolls
        or old @ice.balance is :rolling(minutes) and minutes + 1 < 2 * 60 {
      @tow.line is :loose
    } else {
      is_laid_by_rule(old @tow, @tow.line)
    }
  }

  // Only a roll throws off the line.
  claim if old @tow.line is :fast(_) and old @ice.balance is not :rolling(_) {
    @tow.line is :fast(_) or @ice.rolls > old @ice.rolls
  }

  // A berg is delivered just when its middle is in the anchorage, whether or not it's under tow.
  claim if old @status == :underway { (@status == :delivered) == @is_in_anchorage() }

  // Elsewhere it goes to pieces just when it has less than 15% of its weight.
  spec least = (old @contract).terms().tons * 15
  claim if old @status == :underway and @status == :underway { @ice.afloat() * 100 >= least }
  claim if old @status == :underway and @status == :lost { Ice.break_up called }
  claim before Ice.break_up(left) { left.afloat() * 100 < least }

  // Ice that has melted or broken off never comes back.
  claim @ice.melted >= old @ice.melted and @ice.broken_off >= old @ice.broken_off

  if @status != :underway { return }
  is_hauled = helm.power > 0.0 and @tow.is_taut()
  @ice.keep_balance(rough_outline(@contract, @ice.rolls + 1), is_hauled)
  if @ice.balance is :rolling(_) { @tow.line = :loose } else { @tow.lay_line() }

  @move_and_wear(helm)
  @minutes += 1
  @end_if_over()
}

fn Voyage.end_if_over(edit self) {
  proved require @status == :underway

  claim identical(self, Voyage { ..old self, ice: @ice, status: @status })
  claim if @status == :underway { identical(@ice, old @ice) } else { @ice.balance == :upright }
  claim (@status == :delivered) == @is_in_anchorage()
  claim if @status == :delivered { @ice.delivered == old @ice.afloat() }
  claim @status == :lost or @ice.broken_off == old @ice.broken_off
  claim @ice.rolls == old @ice.rolls
    and @ice.melted == old @ice.melted
    and @ice.broken_off >= old @ice.broken_off

  if @to_anchorage().length() <= anchorage_radius {
    @ice.deliver()
    @status = :delivered
  } else if @ice.afloat() * 100 < @ice.starting_tons * breakup_percent {
    @ice.break_up()
    @status = :lost
  }
}

fn Voyage.move_and_wear(edit self, helm: Helm) {
  proved require @status == :underway

  claim @ice.melted >= old @ice.melted and @ice.broken_off >= old @ice.broken_off
  claim @is_aground or @ice.broken_off == old @ice.broken_off
  claim @ice.balance == old @ice.balance and @ice.rolls == old @ice.rolls
  claim identical(@tow.line, old @tow.line)
  claim if not @is_aground {
    leans(@tow.berg.velocity, old @berg_alone().velocity, old @tow.to_tug())
      and identical(@tow.berg.position, old @tow.berg.position + @tow.berg.velocity * (1.0 / 60.0))
  }

  claim if (old @tow).is_slack() {
    every Tug.steam(_, _, force, _) returned _ { is_level(force, old @weather_on_tug()) }
  }

  chart = @contract.chart()
  grounding = @tow.move(chart.sea, chart.weather, Bulk.of(@ice.shape), helm, @hours(), 1.0 / 60.0)
  @is_aground = grounding is not none
  if grounding is some(struck) {
    @last_aground = @minutes
    wear.scrape(edit @ice, @tow.berg, struck.landward, struck.impact)
  }

  wear.melt_for_a_minute(edit @ice, chart.sea, @tow.berg, @hours())
}

// Lets go of the line, so that it can be made fast on another side.
pub fn Voyage.cast_off(edit self) {
  claim identical(@ice, old @ice) and @tow.line is not :fast(_)
  claim identical(self, Voyage { ..old self, tow: Tow { ..old @tow, line: @tow.line } })
  claim if old @tow.line is :fast(_) { @tow.line is :loose } else { identical(self, old self) }

  if @tow.line is :fast(_) { @tow.line = :loose }
}

// Nobody is caught out. Whatever the skipper does, a berg that isn't rocking yet won't roll in the
// next seven hours. Each minute's step is a helm, and whether to cast off first. This is here to
// be proved, and nothing calls it.
pub fn rolls_without_warning(take start: Voyage, steps: [(Helm, Bool)]) -> Bool {
  require start.ice.balance is not :rocking(_), steps.size <= 7 * 60

  claim not result

  rolls = start.ice.rolls
  var voyage = start
  for minute, (helm, casts_off) in steps {
    invariant if voyage.ice.balance is :rocking(rocked) { rocked < minute }

    if casts_off { voyage.cast_off() }
    voyage.advance(helm)
  }

  voyage.ice.rolls != rolls
}
