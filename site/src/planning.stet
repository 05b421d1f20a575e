// The state behind the plan's dialog: the trial, and the changes that are made there. Nothing here
// can move the voyage.
import browser
import ./game
import ./presses
import ./rules/plan { Engine, Order, Plan, Refusal, Row }
import ./rules/trial { Trial }
import ./rules/vector { Vector }
import ./screens
import ./wheel
import ./words

pub live trial = Trial(game.voyage, wheel.plan)

// Why the latest change was refused, if it was. The reason for a course that the same press had
// refused is kept, and comes first.
var refusals = List<Refusal>()
pub live reasons = @refusals.map(refused => words.reason(refused, game.voyage))

// Where the orders fell in the latest trial, and those of them that are still to come.
var charted = List<(Order, Vector)>()
pub live order_places = @charted.filter(((order, _)) => wheel.plan.orders.has(order))

pub fn open() {
  @refusals.clear()
  if game.is_towing { screens.open_plan() }
}

pub action close() {
  skip if running

  // A field hands over what has been typed only as it's left, and Escape doesn't leave it.
  if document.active_element?.as<HTMLInputElement>() is some(field) {
    field.blur()
    field.focus()
    await next_draw()
  }

  // The plan stays open just once, so that the reason can be read.
  if presses.is_refused { return presses.set_refused(false) }

  @charted = @trial.reached
  screens.resume()
}

// Those places hold until the player takes a hand.
task follow_the_helm {
  run while not wheel.plan.orders.is_empty()
  restart on wheel.plan

  chart_again()
}

// A trial is too much work for every frame of a turn, so the places follow a little behind.
action chart_again() {
  skip if running

  await sleep(400ms)
  if not wheel.plan.orders.is_empty() { @charted = @trial.reached }
}

// These return whether the change was made.
pub fn add(order: Order) -> ignorable Bool { amend(it => it.add(order, game.voyage)) }

pub fn change(hour: Int, order: Order) -> ignorable Bool {
  amend(it => it.change(hour, order, game.voyage))
}

pub fn turn(row: Row, degrees: Int) {
  match row {
    :now => amend(it => it.set_course(degrees))
    :order(hour) => change(hour, Order { ..wheel.plan.order_at(hour), degrees })
  }
}

// The same, for a course that has been typed.
pub fn enter_course(row: Row, typed: Str) {
  @refusals.clear()
  if read_degrees(typed) is some(degrees) { turn(row, degrees) }
  presses.set_refused(not @refusals.is_empty())
}

pub fn remove(hour: Int) {
  amend(it => {
    it.remove(hour)
    none
  })
}

// The trial shows what a Stop here will lead to, so it doesn't cancel the plan as one at sea may.
pub fn set_engine(engine: Engine) {
  amend(it => {
    it.engine = engine
    none
  })
}

// Reads a course that has been typed, and refuses one that isn't a whole number.
pub fn read_degrees(typed: Str) -> Int? {
  degrees = typed.trim().to_int()
  if degrees is none { report(:no_such_course) }
  degrees
}

fn amend(attempt: fn(edit Plan) -> Refusal?) -> ignorable Bool {
  var amended = copy wheel.plan
  refusal = attempt(edit amended)
  report(refusal)
  wheel.adopt(amended)
  refusal is none
}

fn report(refusal: Refusal?) {
  if not presses.is_refused { @refusals.clear() }
  if refusal is some(refused) and not @refusals.has(refused) { @refusals.push(refused) }
}
