// The voyage that's being sailed, and the clock that drives it.
import ./bests
import ./camera { Camera }
import ./demo
import ./notices
import ./presses
import ./rules/contract { Contract }
import ./rules/forecast { Forecast, forecast }
import ./rules/logbook { Event }
import ./rules/passage { Passage }
import ./rules/plan { Engine }
import ./rules/skip { skip_ahead }
import ./rules/tow { Tow }
import ./rules/vector { Vector }
import ./sounds
import ./wheel

// An hour at sea takes a second, or a third of one in a hurry.
const minutes_a_second = 60.0
const hurry_factor = 3.0

// A hidden tab gets no frames, so a long gap between two counts as no more than this.
const longest_frame_seconds = 0.25

// The advice mentions planning for this much of a voyage's first tow.
const first_tow_minutes = 8 * 60

// After a delivery the camera looks this far south of the shore, to take in the town.
const town_view_y = 330.0

pub type Screen = title | sailing | paused | planning | arrival

pub var screen = Screen.title
pub var passage = demo.start(:cold_river)
pub live voyage = @passage.voyage
pub var camera = Camera.framing(@voyage.tow, Vector { x: 1280.0, y: 800.0 })
pub var is_hurrying = false

// The time since the voyage last advanced. It goes on growing after the end, to keep the sea
// moving.
var spare_minutes = 0.0

pub live is_towing = @voyage.tow.line is :fast(_)

// A warning has advice of its own, so its minutes aren't counted.
var minutes_towed = 0
pub live is_first_tow = @minutes_towed < first_tow_minutes

// Nobody should race through a warning, or try to circle at three times the speed.
pub live can_hurry = @is_towing and @voyage.ice.balance == :upright
pub live can_skip = skip.can_skip(@voyage)

pub live outlook: Forecast =
  forecast(@voyage, wheel.helm(@camera, @voyage.tow), orders: wheel.plan.orders)

pub fn show_title(contract: Contract) { begin(demo.start(contract), :title) }
pub fn set_sail() { begin(Passage(@voyage.contract), :sailing) }

fn begin(take fresh: Passage, first_screen: Screen) {
  @passage = fresh
  @screen = first_screen
  @is_hurrying = false
  @spare_minutes = 0.0
  @minutes_towed = 0
  @camera = framing()
  wheel.reset()
  notices.take_down_skip()
  sounds.hush()
}

// A key or a finger that's let go during the pause may never be reported.
pub fn pause() {
  wheel.let_go()
  if @screen == :sailing { @screen = :paused }
}

pub fn open_plan() {
  if @screen != :sailing or not @is_towing { return }
  wheel.let_go()
  @screen = :planning
}

pub fn resume() {
  if @screen is :paused | :planning { @screen = :sailing }
  presses.note_dialog_closed()
}

pub fn toggle_hurry() { @is_hurrying = @can_hurry and not @is_hurrying }

pub fn skip_to_order() {
  if @screen != :sailing or not @can_skip { return }
  wheel.let_go_for_skip()
  var plan = copy wheel.plan
  skipped = skip_ahead(edit @passage, edit plan)
  wheel.adopt(plan)

  // The sounds of the whole skip would all come at once.
  for event in skipped.last_events { announce(event) }
  notices.report_skip(skipped)
  take_stock(skipped.minutes)
  @camera = framing()
}

pub fn ring(engine: Engine) {
  if wheel.ring(engine, @voyage) { notices.report_cancelling() }
}

pub fn cast_off() {
  for event in @passage.cast_off() { announce(event) }
  if wheel.keep_up(@voyage) { notices.report_cancelling() }
  @is_hurrying = false
}

// A tap may be over before the next frame, so it sets the course at once.
pub fn take_hold(event: PointerEvent) {
  if @screen != :sailing or presses.is_sea_waiting { return }
  wheel.take_hold(event, @voyage)
  wheel.steer(@camera, @voyage.tow, 0.0)
}

// A frame usually falls between two minutes, so these two carry the picture on to that moment.
pub fn smooth_hours() -> F64 { @voyage.hours() + @spare_minutes / 60.0 }

pub fn smooth_tow() -> Tow {
  var tow = copy @voyage.tow
  hours = min(@spare_minutes, 1.0) / 60.0
  tow.berg.position += tow.berg.velocity * hours
  tow.tug.position += tow.tug.velocity * hours
  tow
}

pub fn resize(size: Vector) {
  if @camera.size == size { return }
  @camera.size = size
  @camera = framing()
}

task keep_time {
  run while @screen is not :paused | :planning

  var last_frame = await Window.next_frame()
  loop {
    now = await Window.next_frame()
    pass(min((now - last_frame) / 1000.0, longest_frame_seconds))
    last_frame = now
  }
}

task pause_when_left {
  loop {
    await Window.wait_for(["blur"])
    pause()
  }
}

fn pass(seconds: F64) {
  pace = if @is_hurrying { hurry_factor } else { 1.0 }
  @spare_minutes += seconds * minutes_a_second * pace
  while @spare_minutes >= 1.0 and @screen != :arrival {
    @spare_minutes -= 1.0
    if @screen == :title { pass_demo_minute() } else { pass_minute(pace) }
  }

  @camera.ease_to(framing(), seconds * pace)
}

fn framing() -> Camera {
  var wanted = Camera.framing(smooth_tow(), @camera.size)
  if @voyage.status == :delivered {
    wanted = Camera { ..wanted, center: Vector { x: @voyage.tow.berg.position.x, y: town_view_y } }
  }

  if @screen is :title | :arrival { wanted.make_room_for_panel() }
  wanted
}

fn pass_demo_minute() {
  demo.advance(edit @passage)
  if @voyage.status != :underway { show_title(@voyage.contract) }
}

fn pass_minute(pace: F64) {
  // The wheel turns at the same rate under the player's hand, whatever the pace.
  wheel.steer(@camera, @voyage.tow, 1.0 / 60.0 / pace)
  for event in @passage.advance(wheel.helm(@camera, @voyage.tow)) { announce(event) }
  if wheel.keep_up(@voyage) { notices.report_cancelling() }
  take_stock(1)
}

// Follows up the minutes that have just passed. Only the last can have brought a warning.
fn take_stock(minutes: Int) {
  @minutes_towed += if @can_hurry { minutes } else { minutes - 1 }
  if not @can_hurry { @is_hurrying = false }
  if @voyage.status != :underway { arrive() }
}

fn arrive() {
  bests.add(@voyage)
  sounds.play_ending(@voyage.status == :delivered)
  notices.take_down_skip()
  @screen = :arrival
  @is_hurrying = false
}

fn announce(event: Event) {
  sounds.play_event(event)
  notices.report_event(event)
}
