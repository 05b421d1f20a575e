// Plays the page by its keys, and sails a twin of its voyage alongside. A test then knows just
// where everything is, and can hold the picture to that.
import test_tabs { BrowserTab, TestColor, css, wait }
import ./camera { Camera }
import ./helpers { add_order, number_in, sea, set_sail }
import ./rules/contract { Contract }
import ./rules/passage { Passage }
import ./rules/pilot
import ./rules/plan { Engine }
import ./rules/tug { Helm }
import ./rules/vector { Vector, north, turn_between }
import ./rules/voyage { Voyage }

// A frame is a quarter of an hour, or three times that in a hurry.
const frame = 250ms

// `orders` has the helm that the twin takes at each of those hours.
pub data Watch {
  tab: BrowserTab,
  twin: Passage,
  helm: Helm = Helm {},
  is_hurrying: Bool = false,
  orders: Map<Int, Helm> = Map(),
}

// A small window is quick to paint.
pub fn Watch.new(contract: Contract = :cold_river, has_touch_screen: Bool = false) -> Watch {
  tab = set_sail(contract.terms().title, has_touch_screen: has_touch_screen)
  tab.resize(320, 240)
  Watch { tab, twin: Passage(contract) }
}

// Steers as nearly like the pilot as the keys allow.
pub fn Watch.sail_until(
  edit self,
  is_done: fn(Voyage) -> Bool,
  may_hurry: Bool = true,
  route: [Vector] = [],
) {
  while @twin.voyage.status == :underway and not is_done(@twin.voyage) {
    wanted = pilot.helm_for(@twin.voyage, route)

    // At half power the keys turn tightly enough to circle the berg.
    @ring(if @twin.voyage.tow.line is :fast(_) { wanted.power } else { 0.5 })
    @hurry(may_hurry and @can_hurry())
    off_course = turn_between(@helm.course, wanted.course)
    @pass_frame(turn: if off_course.abs() < 0.2 { 0.0 } else { off_course.sign() })
  }
}

// Stops at just this minute, which has to be on a quarter of an hour, in a window of a usual size.
pub fn Watch.sail_to(edit self, minutes: Int) {
  @sail_until(it => it.minutes >= minutes - 45)
  @sail_until(it => it.minutes >= minutes, may_hurry: false)
  @hurry(false)
  @tab.resize(1000, 700)
  expect @twin.voyage.minutes == minutes and @twin.voyage.tow.line is :fast(_)
}

// By keys, the line isn't fast until after noon on Day 1, so 14:00 is about the earliest start.
pub fn under_tow(
  contract: Contract = :cold_river,
  minutes: Int = 14 * 60,
  has_touch_screen: Bool = false,
) -> Watch {
  var watch = Watch(contract: contract, has_touch_screen: has_touch_screen)
  watch.sail_to(minutes)
  watch
}

pub fn Watch.hurry(edit self, is_wanted: Bool) {
  if is_wanted != @is_hurrying { @tab.press("f") }
  @is_hurrying = is_wanted
}

fn Watch.can_hurry(self) -> Bool {
  @twin.voyage.tow.line is :fast(_) and @twin.voyage.ice.balance == :upright
}

pub fn Watch.ring(edit self, power: F64) {
  while @helm.power != power {
    @tab.press(if power > @helm.power { "up" } else { "down" })
    @helm.power += if power > @helm.power { 0.5 } else { -0.5 }
  }
}

pub fn Watch.cast_off(edit self) {
  @tab.press("c")
  _ = @twin.cast_off()
  @orders = Map()
  @is_hurrying = false
}

// Opens the plan, and sets "Now" to due north at full power.
pub fn Watch.plan(edit self) {
  @tab.press("l")
  for course in ["1", "0"] {
    @tab.type("Course now", course)
    @tab.press("enter")
  }

  @tab.type("Power now", "Full")
  @helm = Helm { course: north, power: 1.0 }
}

// Tows on this course at full power.
pub fn Watch.set_course(edit self, degrees: Int) {
  @ring(1.0)
  @tab.press("l")
  @tab.type("Course now", "{degrees}")
  for key in ["enter", "escape"] { @tab.press(key) }
  @helm.course = north + F64(degrees).to_radians()
}

pub fn Watch.order(edit self, day: Int, hour: Int, degrees: Int, engine: Engine = :full) {
  add_order(@tab, day, hour, "{degrees}", power: engine.label)
  @orders[(day - 1) * 24 + hour] = Helm {
    course: north + F64(degrees).to_radians(),
    power: engine.power,
  }
}

// The same, for an hour that's counted from the start of the voyage.
pub fn Watch.order_at(edit self, hour: Int, degrees: Int, engine: Engine = :full) {
  @order(hour / 24 + 1, hour % 24, degrees, engine: engine)
}

pub fn Watch.carry_on(self) {
  @tab.click("Carry on")
  @tab.resize(320, 240)
}

// Leaves the helm alone until this minute.
pub fn Watch.stand_by(edit self, minutes: Int) {
  while @twin.voyage.minutes < minutes {
    @hurry(@can_hurry() and @twin.voyage.minutes + 45 <= minutes)
    @pass_frame()
  }
}

// Presses N, which should bring the page to this minute.
pub fn Watch.skip_to(edit self, minutes: Int) {
  @tab.press("n")
  while @twin.voyage.minutes < minutes { @pass_minute() }
  expect number_in(@tab, "#kept") == @twin.voyage.ice.afloat()
}

// `turn` is 1 to hold the right key, -1 for the left and 0 for neither.
pub fn Watch.pass_frame(edit self, turn: F64 = 0.0) {
  key = if turn > 0.0 { "right" } else { "left" }
  if turn != 0.0 { @tab.key_down(key) }
  wait(frame)
  if turn != 0.0 { @tab.key_up(key) }

  pace = if @is_hurrying { 3 } else { 1 }
  for _ in 0..15 * pace {
    @helm.course += turn * 1.1 * (1.0 / 60.0 / F64(pace))
    @pass_minute(is_steering: turn != 0.0)
  }

  // The least difference between the two would soon show in the tons.
  expect number_in(@tab, "#kept") == @twin.voyage.ice.afloat() + @twin.voyage.ice.delivered
}

// Sails just the twin.
pub fn Watch.pass_minute(edit self, is_steering: Bool = false) {
  _ = @twin.advance(@helm)
  if not @can_hurry() { @is_hurrying = false }
  if @twin.voyage.tow.line is not :fast(_) { @orders = Map() }
  if @twin.voyage.minutes % 60 == 0 and @orders.get(@twin.voyage.minutes / 60) is some(due) {
    @helm = Helm { course: if is_steering { @helm.course } else { due.course }, power: due.power }
  }
}

// The sea's canvas, as it stands during a pause.
pub data Picture { tab: BrowserTab, camera: Camera }

pub fn Picture.color_at(self, place: Vector) -> TestColor {
  pixel = @camera.to_screen(place)
  @tab.color_at(css(sea), pixel.x, pixel.y)
}

// The colors along a line, at every unit.
pub fn Picture.colors_between(self, from: Vector, to: Vector) -> List<TestColor> {
  steps = from.distance_to(to).to_int_clamped()
  List.filled_by(steps + 1, step => @color_at(from + (to - from).unit() * F64(step)))
}

// Pauses for a close look. A change of size puts the camera straight onto its mark.
pub fn Watch.pause(self, width: Int = 1400, height: Int = 1400) -> Picture {
  @tab.press("p")
  @tab.resize(width, height)
  wait(frame)
  size = Vector { x: F64(width), y: F64(height) }
  Picture { tab: @tab, camera: Camera.framing(@twin.voyage.tow, size) }
}

pub fn Watch.resume(edit self) {
  @tab.resize(320, 240)
  @tab.press("p")
  @pass_frame()
}
