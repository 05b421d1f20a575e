// The voyage that's being sailed, and the clock that drives it.
import ./camera { Camera }
import ./rules/contract { Contract }
import ./rules/forecast { Forecast, forecast }
import ./rules/passage { Passage }
import ./rules/tow { Tow }
import ./rules/vector { Vector }
import ./wheel

// An hour at sea takes a second, or a third of one in a hurry.
const minutes_a_second = 60.0
const hurry_factor = 3.0

// A hidden tab gets no frames, so a long gap between two counts as no more than this.
const longest_frame_seconds = 0.25

pub var passage = Passage(Contract.cold_river)
pub live voyage = @passage.voyage
pub var camera = Camera.framing(@voyage.tow, Vector { x: 1280.0, y: 800.0 })
pub var is_hurrying = false

// The part of a minute that has passed since the voyage last advanced.
var spare_minutes = 0.0

pub live is_towing = @voyage.tow.line is :fast(_)

// Nobody should race through a warning, or try to circle at three times the speed.
pub live can_hurry = @is_towing and @voyage.ice.balance == :upright

pub live outlook: Forecast = forecast(@voyage, wheel.helm(@camera, @voyage.tow))

pub fn toggle_hurry() { @is_hurrying = @can_hurry and not @is_hurrying }

pub fn cast_off() {
  _ = @passage.cast_off()
  @is_hurrying = false
}

// A tap may be over before the next frame, so it sets the course at once.
pub fn take_hold(event: PointerEvent) {
  wheel.take_hold(event)
  wheel.steer(@camera, @voyage.tow, 0.0)
}

// A frame usually falls between two minutes, so these two carry the picture on to that moment.
pub fn smooth_hours() -> F64 { @voyage.hours() + @spare_minutes / 60.0 }

pub fn smooth_tow() -> Tow {
  var tow = copy @voyage.tow
  tow.berg.position += tow.berg.velocity * (@spare_minutes / 60.0)
  tow.tug.position += tow.tug.velocity * (@spare_minutes / 60.0)
  tow
}

pub fn resize(size: Vector) {
  if @camera.size != size { @camera.size = size }
}

task keep_time {
  var last_frame = await Window.next_frame()
  loop {
    now = await Window.next_frame()
    pass(min((now - last_frame) / 1000.0, longest_frame_seconds))
    last_frame = now
  }
}

// A key that's let go in another window is never reported.
task watch_focus {
  loop {
    await Window.wait_for(["blur"])
    wheel.let_go()
  }
}

fn pass(seconds: F64) {
  pace = if @is_hurrying { hurry_factor } else { 1.0 }
  @spare_minutes += seconds * minutes_a_second * pace
  while @spare_minutes >= 1.0 {
    @spare_minutes -= 1.0

    // The wheel turns at the same rate under the player's hand, whatever the pace.
    wheel.steer(@camera, @voyage.tow, 1.0 / 60.0 / pace)
    _ = @passage.advance(wheel.helm(@camera, @voyage.tow))
    if not @can_hurry { @is_hurrying = false }
  }

  @camera.follow(smooth_tow(), seconds * pace)
}
