// The voyage that's being sailed, and all that moves it on.
import ./bests
import ./clock
import ./demo
import ./notices
import ./presses
import ./rules/contract { Contract }
import ./rules/forecast { Forecast, forecast }
import ./rules/logbook { Event }
import ./rules/passage { Passage }
import ./rules/plan { Engine }
import ./rules/skip { skip_ahead }
import ./screens { Screen }
import ./sounds
import ./viewpoint
import ./wheel

// The advice mentions planning for this many minutes of steady tow.
const first_tow_minutes = 8 * 60

pub var passage = demo.start(:cold_river)
pub live voyage = @passage.voyage
pub live is_towing = @voyage.tow.line is :fast(_)
pub live is_in_steady_tow = @voyage.is_in_steady_tow()

var steady_minutes = 0
pub live is_first_tow = @steady_minutes < first_tow_minutes

pub live outlook: Forecast =
  forecast(@voyage, wheel.helm(viewpoint.camera, @voyage.tow), orders: wheel.plan.orders)

pub fn show_title(contract: Contract) { begin(demo.start(contract), :title) }
pub fn set_sail() { begin(Passage(@voyage.contract), :sailing) }

fn begin(take fresh: Passage, first_screen: Screen) {
  @passage = fresh
  @steady_minutes = 0
  screens.show(first_screen)
  clock.reset()
  viewpoint.jump_to(@voyage)
  wheel.reset()
  notices.take_down_skip()
  sounds.hush()
}

pub fn toggle_hurry() {
  clock.set_hurrying(@is_in_steady_tow and not clock.is_hurrying)
}

pub fn skip_to_order() {
  if screens.current != :sailing or not @is_in_steady_tow { return }
  wheel.let_go_for_skip()
  var plan = copy wheel.plan
  skipped = skip_ahead(edit @passage, edit plan)
  wheel.adopt(plan)

  // The sounds of the whole skip would all come at once.
  for event in skipped.last_events { announce(event) }
  notices.report_skip(skipped)
  @steady_minutes += skipped.minutes_before_warning()
  take_stock()
  viewpoint.jump_to(@voyage)
}

pub fn ring(engine: Engine) {
  if wheel.ring(engine, @voyage) { notices.report_cancelling() }
}

pub fn cast_off() {
  for event in @passage.cast_off() { announce(event) }
  if wheel.keep_up(@voyage) { notices.report_cancelling() }
  clock.set_hurrying(false)
}

// A tap may be over before the next frame, so it sets the course at once.
pub fn take_hold(event: PointerEvent) {
  if screens.current != :sailing or presses.is_sea_waiting { return }
  wheel.take_hold(event, @voyage)
  wheel.steer(viewpoint.camera, @voyage.tow, 0.0)
}

task sail_on {
  run while not screens.is_dialog_open

  await clock.run(seconds => pass_frame(seconds))
}

fn pass_frame(seconds: F64) {
  pace = clock.pace
  while screens.current != :arrival and clock.take_minute() {
    if screens.current == :title { pass_demo_minute() } else { pass_minute(pace) }
  }

  viewpoint.follow(@voyage, seconds * pace)
}

fn pass_demo_minute() {
  demo.advance(edit @passage)
  if @voyage.status != :underway { show_title(@voyage.contract) }
}

fn pass_minute(pace: F64) {
  // The wheel turns at the same rate under the player's hand, whatever the pace.
  wheel.steer(viewpoint.camera, @voyage.tow, 1.0 / 60.0 / pace)
  for event in @passage.advance(wheel.helm(viewpoint.camera, @voyage.tow)) { announce(event) }
  if wheel.keep_up(@voyage) { notices.report_cancelling() }
  if @is_in_steady_tow { @steady_minutes += 1 }
  take_stock()
}

// Follows up the minutes that have just passed.
fn take_stock() {
  if not @is_in_steady_tow { clock.set_hurrying(false) }
  if @voyage.status != :underway { arrive() }
}

fn arrive() {
  bests.add(@voyage)
  sounds.play_ending(@voyage.status == :delivered)
  notices.take_down_skip()
  screens.show(:arrival)
}

fn announce(event: Event) {
  sounds.play_event(event)
  notices.report_event(event)
}
