// The voyage that's being sailed, and the clock that drives it.
import ./camera { Camera }
import ./rules/contract { Contract }
import ./rules/pilot
import ./rules/vector { Vector }
import ./rules/passage { Passage }
import ./rules/tow { Tow }

// An hour at sea takes a second.
const minutes_a_second = 60.0

// A hidden tab gets no frames, so a long gap between two counts as no more than this.
const longest_frame_seconds = 0.25

pub var passage = Passage(Contract.cold_river)
pub live voyage = @passage.voyage
pub var camera = Camera.framing(@voyage.tow, Vector { x: 1280.0, y: 800.0 })

// The part of a minute that has passed since the voyage last advanced.
var spare_minutes = 0.0

// A frame usually falls between two minutes, so these two carry the picture on to that moment.
pub fn smooth_hours() -> F64 { @voyage.hours() + @spare_minutes / 60.0 }

pub fn smooth_tow() -> Tow {
  var tow = copy @voyage.tow
  tow.berg.position += tow.berg.velocity * (@spare_minutes / 60.0)
  tow.tug.position += tow.tug.velocity * (@spare_minutes / 60.0)
  tow
}

pub fn resize(size: Vector) {
  if @camera.size != size { @camera.size = size }
}

task keep_time {
  var last_frame = await Window.next_frame()
  loop {
    now = await Window.next_frame()
    pass(min((now - last_frame) / 1000.0, longest_frame_seconds))
    last_frame = now
  }
}

fn pass(seconds: F64) {
  @spare_minutes += seconds * minutes_a_second
  while @spare_minutes >= 1.0 {
    @spare_minutes -= 1.0
    _ = @passage.advance(pilot.helm_for(@voyage, []))
  }

  @camera.follow(smooth_tow(), seconds)
}
