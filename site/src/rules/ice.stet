// What becomes of a berg's ice, and when it rolls. Only this file can change either.
import ./shape { Shape, Share, Wedge, wedge_count }

// An unstable berg rocks for this long before it goes over.
pub const warning_minutes = 7 * 60

// It then takes this long to come to rest.
pub const roll_minutes = 2 * 60

// A roll breaks off this much of the berg. A taut line that the engine is hauling on saws into the
// ice, and takes more.
pub const eased_roll_percent = 3
pub const hauled_roll_percent = 10

// Each case that has minutes counts how long it has lasted.
pub type Balance = upright | rocking(minutes: Int) | rolling(minutes: Int)

pub type Loss = melting | breaking

pub type Ice {
  pub readonly shape: Shape,
  pub readonly starting_tons: Int,
  pub readonly melted: Int = 0,
  pub readonly broken_off: Int = 0,
  pub readonly delivered: Int = 0,
  pub readonly balance: Balance = :upright,
  pub readonly rolls: Int = 0,
}
  // Every ton is afloat, delivered, melted or broken off.
  claim @shape.wedges.sum() + @delivered + @melted + @broken_off == @starting_tons
  claim @delivered >= 0 and @melted >= 0 and @broken_off >= 0

pub fn Ice.new(tons: Int, shares: [Share]) -> Ice {
  require tons >= 0, shares.size == wedge_count

  claim result.starting_tons == tons and result.afloat() == tons
  claim result.balance == :upright and result.rolls == 0

  Ice { shape: Shape(tons, shares), starting_tons: tons }
}

pub fn Ice.afloat(self) -> Int { @shape.tons() }

// Takes up to `tons` from one wedge, and books it as melted or as broken off.
pub fn Ice.lose(edit self, wedge: Wedge, tons: Int, loss: Loss) {
  require tons >= 0

  spec lost = min(tons, old @shape.wedges[wedge])
  claim @melted == old @melted + (if loss == :melting { lost } else { 0 })
  claim @broken_off == old @broken_off + (if loss == :breaking { lost } else { 0 })
  claim @delivered == old @delivered and @starting_tons == old @starting_tons
  claim @balance == old @balance and @rolls == old @rolls

  taken = @shape.shave(wedge, tons)
  match loss {
    :melting => @melted += taken
    :breaking => @broken_off += taken
  }
}

// Lets a minute pass. If the berg rolls in it, `underside` gives the outline that comes up.
pub fn Ice.keep_balance(edit self, underside: [Share], is_hauled: Bool) {
  require underside.size == wedge_count

  // It rolls exactly when it's unstable and has rocked for seven hours.
  spec is_warned = old @balance is :rocking(minutes) and minutes + 1 >= 7 * 60
  spec does_roll = old @shape.is_unstable() and is_warned
  claim @rolls == old @rolls + (if does_roll { 1 } else { 0 })
  claim (@balance is :rolling(_) and old @balance is not :rolling(_)) == does_roll

  // The warning starts as soon as an upright berg is unstable, and no minute of it is skipped.
  claim if old @balance == :upright and old @shape.is_unstable() { @balance == :rocking(0) }
  claim if old @balance is :rocking(minutes) and old @shape.is_unstable() {
    @balance == (if is_warned { :rolling(0) } else { :rocking(minutes + 1) })
  }

  // A roll takes two hours, and otherwise a stable berg is upright.
  claim match old @balance {
    :rolling(minutes) =>
      @balance == (if minutes + 1 < 2 * 60 { :rolling(minutes + 1) } else { :upright })
    _ => old @shape.is_unstable() or @balance == :upright
  }

  claim if @balance is :rocking(minutes) {
    @shape.is_unstable()
      and (minutes == 0 or old @balance is :rocking(before) and minutes == before + 1)
  }

  // Nothing but a roll costs any ice here, and a roll never costs more than a tenth.
  claim does_roll or identical(@shape, old @shape)
  claim old @afloat() * 9 <= @afloat() * 10 <= old @afloat() * 10
  claim if does_roll {
    @broken_off == old @broken_off + old @afloat() * (if is_hauled { 10 } else { 3 }) / 100
  }

  claim @melted == old @melted and @delivered == old @delivered
  claim @starting_tons == old @starting_tons

  match @balance {
    :rolling(minutes) if minutes + 1 < roll_minutes => @balance = :rolling(minutes + 1)
    :rolling(_) => @balance = :upright
    _ if not @shape.is_unstable() => @balance = :upright
    :upright => @balance = :rocking(0)
    :rocking(minutes) if minutes + 1 < warning_minutes => @balance = :rocking(minutes + 1)
    :rocking(_) =>
      @roll(underside, if is_hauled { hauled_roll_percent } else { eased_roll_percent })
  }
}

fn Ice.roll(edit self, underside: [Share], percent_lost: Int) {
  proved require @shape.is_unstable() and 0 <= percent_lost <= 100

  afloat = @afloat()
  slab = afloat * percent_lost / 100
  @shape = Shape(afloat - slab, underside)
  @broken_off += slab
  @balance = :rolling(0)
  @rolls += 1
}

// Hands all that's afloat to the port.
pub fn Ice.deliver(edit self) {
  claim @delivered == old @delivered + old @afloat() and @afloat() == 0
  claim @delivered + @melted + @broken_off == old @starting_tons
  claim @melted == old @melted and @broken_off == old @broken_off and @rolls == old @rolls
  claim @balance == :upright and @starting_tons == old @starting_tons

  @delivered += @afloat()
  @shape = no_shape()
  @balance = :upright
}

// What's left goes to pieces, and none of it is delivered.
pub fn Ice.break_up(edit self) {
  claim @broken_off == old @broken_off + old @afloat() and @afloat() == 0
  claim @delivered + @melted + @broken_off == old @starting_tons
  claim @melted == old @melted and @delivered == old @delivered and @rolls == old @rolls
  claim @balance == :upright and @starting_tons == old @starting_tons

  @broken_off += @afloat()
  @shape = no_shape()
  @balance = :upright
}

fn no_shape() -> Shape { Shape(0, List.filled(wedge_count, Share(1))) }
