// The course and power that are in force, and the orders that will change them later.
import ./tug { Helm }
import ./vector { compass_degrees, north }
import ./voyage { Voyage }

pub const most_orders = 8
pub const planning_hours = 48

pub table Engine | label: Str | power: F64 {
  stop           | "Stop"     | 0.0
  half           | "Half"     | 0.5
  full           | "Full"     | 1.0
}

// `hour` is counted from the start of the voyage, and `degrees` clockwise from north.
pub data Order { key hour: Int, degrees: Int, engine: Engine }

pub fn Order.helm(self) -> Helm { Helm { course: course_of(@degrees), power: @engine.power } }

// A plan has a row for the course and power in force, and one for each order.
pub type Row = now | order(hour: Int)

pub type Refusal = plan_is_full | hour_is_past | hour_is_too_far | hour_is_taken | no_such_course

// `course` and `engine` are those that are in force now.
pub type Plan {
  pub course: F64 = north,
  pub engine: Engine = :stop,
  pub readonly orders: List<Order> = [],
}
  // There are at most eight orders. They're listed by time, and no two have the same hour.
  claim @orders.size <= 8
  claim every later in 0..@orders.size {
    every earlier in 0..later { @orders[earlier].hour < @orders[later].hour }
  }
  claim every order in @orders { 0 <= order.degrees <= 359 }

pub fn Plan.new() -> Plan {
  claim result.orders.is_empty()

  Plan {}
}

pub fn Plan.helm(self) -> Helm { Helm { course: @course, power: @engine.power } }

// The angle to steer for a compass course.
pub fn course_of(degrees: Int) -> F64 { north + F64(degrees).to_radians() }

// An order can be given for these two hours, and for any between them.
pub fn first_hour(voyage: Voyage) -> Int { voyage.minutes.floor_div(60) + 1 }
pub fn last_hour(voyage: Voyage) -> Int { voyage.minutes.floor_div(60) + planning_hours }

// Whether a refusal is a true reason not to put `order` beside `others`.
spec fn is_reason(refusal: Refusal, order: Order, others: [Order], voyage: Voyage) -> Bool {
  match refusal {
    :plan_is_full => others.size >= 8
    :hour_is_past => order.hour * 60 <= voyage.minutes
    :hour_is_too_far => order.hour * 60 > voyage.minutes + 48 * 60
    :hour_is_taken => any other in others { other.hour == order.hour }
    :no_such_course => order.degrees < 0 or order.degrees > 359
  }
}

// Returns why the order is refused, if it is.
pub fn Plan.add(edit self, order: Order, voyage: Voyage) -> Refusal? {
  claim match result {
    some(refusal) => is_reason(refusal, order, old @orders, voyage) and identical(self, old self)
    none => every refusal: Refusal { not is_reason(refusal, order, old @orders, voyage) }
  }

  claim if result is none { is_permutation(@orders, old @orders + [order]) }
  claim identical(self, Plan { ..old self, orders: @orders })

  if @orders.size >= most_orders { return :plan_is_full }
  if order.hour < first_hour(voyage) { return :hour_is_past }
  if order.hour > last_hour(voyage) { return :hour_is_too_far }
  if @orders.any(other => other.hour == order.hour) { return :hour_is_taken }
  if not (0 <= order.degrees < 360) { return :no_such_course }

  @orders.insert(@orders.find_where(other => other.hour > order.hour) else @orders.size, order)
  none
}

pub fn Plan.remove(edit self, hour: Int) {
  claim @orders == (old @orders).filter(order => order.hour != hour)
  claim identical(self, Plan { ..old self, orders: @orders })

  @orders.retain(order => order.hour != hour)
}

// Puts `order` in place of the one for `hour`. It may be for another hour.
pub fn Plan.change(edit self, hour: Int, order: Order, voyage: Voyage) -> Refusal? {
  spec others = (old @orders).filter(other => other.hour != hour)
  claim match result {
    some(refusal) => is_reason(refusal, order, others, voyage) and identical(self, old self)
    none => every refusal: Refusal { not is_reason(refusal, order, others, voyage) }
  }

  claim if result is none { is_permutation(@orders, others + [order]) }
  claim identical(self, Plan { ..old self, orders: @orders })

  var changed = copy self
  changed.remove(hour)
  refusal = changed.add(order, voyage)
  if refusal is none { self = changed }
  refusal
}

pub fn Plan.set_course(edit self, degrees: Int) -> Refusal? {
  claim if 0 <= degrees <= 359 {
    result is none and identical(self, Plan { ..old self, course: course_of(degrees) })
  } else {
    result == some(:no_such_course) and identical(self, old self)
  }

  if not (0 <= degrees < 360) { return :no_such_course }
  @course = course_of(degrees)
  none
}

// An order for this hour that keeps the course and power that will then be in force.
pub fn Plan.order_at(self, hour: Int) -> Order {
  latest = @orders.last_where(order => order.hour <= hour)
    else return Order { hour, degrees: compass_degrees(@course), engine: @engine }
  Order { ..latest, hour }
}

// Brings the plan up to date with the voyage, after a minute has passed or the line has been cast
// off. Returns whether that cancelled any orders.
pub fn Plan.keep_up(edit self, voyage: Voyage, is_steering: Bool) -> Bool {
  // No order outlasts the tow, even one that falls due as the line comes off.
  spec is_off = voyage.tow.line is not :fast(_)
  claim result == (is_off and not (old @orders).is_empty())
  claim if is_off {
    @orders.is_empty() and identical(@course, old @course) and @engine == old @engine
  }

  // Otherwise the next order takes effect as its hour begins, and leaves the plan. It never takes
  // the wheel from a player who's steering.
  claim if not is_off {
    if voyage.status == :underway
        and (old @orders).first() is some(next)
        and next.hour * 60 <= voyage.minutes {
      @orders == (old @orders)[1..]
        and @engine == next.engine
        and identical(@course, if is_steering { old @course } else { course_of(next.degrees) })
    } else {
      identical(self, old self)
    }
  }

  if voyage.tow.line is not :fast(_) { return @cancel() }
  if voyage.status == :underway
      and @orders.first() is some(next)
      and next.hour < first_hour(voyage) {
    due = @orders.remove(0)
    @engine = due.engine
    if not is_steering { @course = course_of(due.degrees) }
  }

  false
}

// The player chooses a power at sea. Returns whether that cancelled any orders.
pub fn Plan.ring(edit self, engine: Engine, voyage: Voyage) -> Bool {
  // It acts at once. Later orders stand, unless it's a Stop in the last two hours of a warning.
  spec cancels = engine == :stop and voyage.is_time_to_stop()
  claim @engine == engine and identical(@course, old @course)
  claim if cancels { @orders.is_empty() } else { @orders == old @orders }
  claim result == (cancels and not (old @orders).is_empty())

  @engine = engine
  if engine == :stop and voyage.is_time_to_stop() { @cancel() } else { false }
}

// Pointing somewhere means going there, so a press on the sea starts an engine that's stopped.
pub fn Plan.get_under_way(edit self, voyage: Voyage) {
  claim identical(self, Plan { ..old self, engine: @engine })
  claim @engine
    == (if old @engine == :stop and not voyage.is_time_to_stop() { :full } else { old @engine })

  if @engine == :stop and not voyage.is_time_to_stop() { @engine = :full }
}

// Returns whether any order was left.
fn Plan.cancel(edit self) -> Bool {
  had_orders = not @orders.is_empty()
  @orders.clear()
  had_orders
}

// The helm that a plan gives the minute which begins at `minute`: that of the latest order whose
// hour has begun, or else the present one.
pub spec fn is_helm_at(helm: Helm, plan: Plan, minute: Int) -> Bool {
  (identical(helm, plan.helm()) and every order in plan.orders { minute < order.hour * 60 })
    or any due in plan.orders {
      identical(helm, due.helm())
        and due.hour * 60 <= minute
        and every order in plan.orders { order.hour <= due.hour or minute < order.hour * 60 }
    }
}

// Whether `left` is what's left of `plan` at this minute, once `done` orders have been carried out.
pub spec fn is_rest_of(left: Plan, plan: Plan, done: Int, minute: Int) -> Bool {
  0 <= done <= plan.orders.size
    and left.orders == plan.orders[done..]
    and (done == plan.orders.size or minute < plan.orders[done].hour * 60)
    and if done == 0 {
      identical(left.helm(), plan.helm())
    } else {
      plan.orders[done - 1].hour * 60 <= minute
        and identical(left.helm(), plan.orders[done - 1].helm())
    }
}

// Nothing undoes a Stop behind the player's back. From a Stop by hand until the roll, no order and
// no press on the sea starts the engine. This is here to be proved, and nothing calls it.
pub fn wait_for_roll(edit voyage: Voyage, edit plan: Plan, presses: [Bool]) {
  claim before Voyage.advance(_, helm) { helm.power == 0.0 }

  _ = plan.ring(:stop, voyage)
  for is_pressing in presses {
    invariant if voyage.is_time_to_stop() { plan.engine == :stop and plan.orders.is_empty() }

    if not voyage.is_time_to_stop() { return }
    if is_pressing { plan.get_under_way(voyage) }
    voyage.advance(plan.helm())
    _ = plan.keep_up(voyage, is_pressing)
  }
}
