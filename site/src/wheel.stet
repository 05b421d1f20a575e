// The player's hand on the helm, by pointer, keys and buttons, and the plan that's in force.
import ./camera { Camera }
import ./presses
import ./rules/plan { Engine, Plan }
import ./rules/tow { Tow }
import ./rules/tug { Helm }
import ./rules/vector { Vector }
import ./rules/voyage { Voyage }

// A held key turns the course by this many radians an hour. At full power, that makes a circle that
// just fits round a berg.
const key_turn_rate = 1.1

// A loose tug slows down over this distance as it comes up to the pointer.
const stopping_distance = 70.0

// The finger or mouse that's steering, and where in the window it is.
data SteeringPointer { id: Int, pixel: Vector }

pub var plan = Plan()
pub live engine = @plan.engine
pub live course = @plan.course
var pointer: SteeringPointer? = none

// The way that each held key turns. They're known by their codes, which don't change if Shift goes
// down while one is held.
var held_keys = Map<Text, F64>()

pub fn reset() {
  @plan = Plan()
  let_go()
}

pub fn adopt(take amended: Plan) { @plan = amended }

// These two return whether they cancelled any orders.
pub fn ring(setting: Engine, voyage: Voyage) -> Bool { @plan.ring(setting, voyage) }

pub fn keep_up(voyage: Voyage) -> Bool {
  @plan.keep_up(voyage, @pointer is not none or not @held_keys.is_empty())
}

pub live faster: Engine = if @engine == :stop { :half } else { :full }
pub live slower: Engine = if @engine == :full { :half } else { :stop }

pub fn take_hold(event: PointerEvent, voyage: Voyage) {
  if event.button != 0 { return }
  @pointer = SteeringPointer { id: event.id, pixel: Vector { x: event.x, y: event.y } }
  @plan.get_under_way(voyage)
}

pub fn drag(event: PointerEvent) {
  if @pointer?.id == event.id {
    @pointer = SteeringPointer { id: event.id, pixel: Vector { x: event.x, y: event.y } }
  }
}

pub fn release(event: PointerEvent) {
  if @pointer?.id == event.id { @pointer = none }
}

// A key goes by its letter, as the shortcuts do, or by its place if it has no Latin one.
fn turn_of(event: KeyEvent) -> F64 {
  if event.ctrl or event.meta or event.alt { return 0.0 }
  turn_for(if event.key.size == 1 { event.key.lower_ascii() } else { event.code })
}

table turn_for(name: Str) -> F64 {
  "ArrowLeft" or "a" or "KeyA"  => -1.0
  "ArrowRight" or "d" or "KeyD" => 1.0
  else                          => 0.0
}

pub fn hold_key(event: KeyEvent) {
  turn = turn_of(event)
  if turn == 0.0 { return }
  event.prevent_default()
  if presses.may_steer(event) { @held_keys[event.code] = turn }
}

pub fn release_key(event: KeyEvent) { _ = @held_keys.swap_remove(event.code) }

pub fn let_go() {
  @pointer = none
  @held_keys = Map<Text, F64>()
}

// Lets go of each key until it's pressed afresh.
pub fn let_go_for_skip() {
  for code, _ in @held_keys { presses.drop_key(code) }
  let_go()
}

// Brings the course up to date with what's being held, over the next `hours`.
pub fn steer(camera: Camera, tow: Tow, hours: F64) {
  for _, turn in @held_keys { @plan.course += turn * key_turn_rate * hours }
  if way_to_pointer(camera, tow) is some(way) and way.length() > 10.0 { @plan.course = way.angle() }
}

pub fn helm(camera: Camera, tow: Tow) -> Helm {
  var wanted = @plan.helm()
  if tow.line is not :fast(_) and way_to_pointer(camera, tow) is some(way) {
    wanted.power *= min(way.length() / stopping_distance, 1.0)
  }

  wanted
}

// A loose tug makes for the pointer. One that's towing hauls the berg toward it.
fn way_to_pointer(camera: Camera, tow: Tow) -> Vector? {
  held = try @pointer
  camera.to_sea(held.pixel)
    - (if tow.line is :fast(_) { tow.berg.position } else { tow.tug.position })
}
