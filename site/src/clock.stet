// Turns the browser's frames into a voyage's minutes.
import ./rules/tow { Tow }
import ./rules/voyage { Voyage }

// An hour at sea takes a second, or a third of one in a hurry.
const minutes_a_second = 60.0
const hurry_factor = 3.0

// A hidden tab gets no frames, so a long gap between two counts as no more than this.
const longest_frame_seconds = 0.25

pub var is_hurrying = false
pub live pace = if @is_hurrying { hurry_factor } else { 1.0 }

// The time since the voyage last advanced. It goes on growing after the end, to keep the sea
// moving.
var spare_minutes = 0.0

pub fn reset() {
  @is_hurrying = false
  @spare_minutes = 0.0
}

pub fn set_hurrying(is_wanted: Bool) { @is_hurrying = is_wanted }

// Runs until it's stopped, and tells `on_frame` how many seconds each frame took.
pub fn run(on_frame: fn(F64)) {
  var last_frame = await Window.next_frame()
  loop {
    now = await Window.next_frame()
    seconds = min((now - last_frame) / 1000.0, longest_frame_seconds)
    @spare_minutes += seconds * minutes_a_second * @pace
    on_frame(seconds)
    last_frame = now
  }
}

// Returns whether there was a whole minute to take.
pub fn take_minute() -> Bool {
  if @spare_minutes < 1.0 { return false }
  @spare_minutes -= 1.0
  true
}

// A frame usually falls between two minutes, so these two carry the picture on to that moment.
pub fn smooth_hours(voyage: Voyage) -> F64 { voyage.hours() + @spare_minutes / 60.0 }

pub fn smooth_tow(voyage: Voyage) -> Tow {
  var tow = copy voyage.tow
  hours = min(@spare_minutes, 1.0) / 60.0
  tow.berg.position += tow.berg.velocity * hours
  tow.tug.position += tow.tug.velocity * hours
  tow
}
