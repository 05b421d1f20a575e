// The page's camera, and how it follows a voyage.
import ./camera { Camera }
import ./clock
import ./rules/vector { Vector }
import ./rules/voyage { Voyage }
import ./screens

// After a delivery the camera looks this far south of the shore, to take in the town.
const town_view_y = 330.0

// It's aimed when it's first given the window's size, before anything is painted.
pub var camera = Camera { center: Vector {}, span: 1.0, size: Vector {} }

pub fn resize(size: Vector, voyage: Voyage) {
  if @camera.size == size { return }
  @camera.size = size
  jump_to(voyage)
}

pub fn jump_to(voyage: Voyage) { @camera = framing(voyage) }
pub fn follow(voyage: Voyage, seconds: F64) { @camera.ease_to(framing(voyage), seconds) }

fn framing(voyage: Voyage) -> Camera {
  var wanted = Camera.framing(clock.smooth_tow(voyage), @camera.size)
  if voyage.status == :delivered {
    wanted = Camera { ..wanted, center: Vector { x: voyage.tow.berg.position.x, y: town_view_y } }
  }

  if screens.current is :title | :arrival { wanted.make_room_for_panel() }
  wanted
}
