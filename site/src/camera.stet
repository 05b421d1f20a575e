// Which part of the sea is in the window.
import ./rules/lap
import ./rules/tow { Tow }
import ./rules/vector { Vector }

// The style sheets change their layout at the same width.
const phone_width = 700.0

// `span` is how much of the sea fits in the window's height, and `size` is the window's, in pixels.
pub data Camera { center: Vector, span: F64, size: Vector }

// While towing it looks ahead of the berg. Otherwise it holds the berg still, to be circled, unless
// that would lose sight of the tug.
pub fn Camera.framing(tow: Tow, size: Vector) -> Camera {
  if tow.line is :fast(_) {
    lead = tow.berg.velocity * 3.5 + Vector { y: -70.0 }
    return Camera { center: tow.berg.position + lead, span: 1400.0, size }
  }

  strayed = max(0.0, tow.to_tug().length() - lap.range)
  center = tow.berg.position + tow.to_tug().unit() * strayed
  Camera { center, span: 1100.0 + min(strayed, 600.0), size }
}

// On a phone the title's panel covers all but the top of the window, so this moves the view up
// there.
pub fn Camera.make_room_for_panel(edit self) {
  if @size.x <= phone_width { @center.y += 0.36 * @size.y / @scale() }
}

pub fn Camera.ease_to(edit self, wanted: Camera, seconds: F64) {
  @center += (wanted.center - @center) * (1.0 - (-1.6 * seconds).exp())
  @span += (wanted.span - @span) * (1.0 - (-0.9 * seconds).exp())
}

// Pixels to a chart unit. A narrow window zooms out, so that a tug abeam stays in sight.
pub fn Camera.scale(self) -> F64 { max(min(@size.y, @size.x * 1.4), 1.0) / @span }

pub fn Camera.to_screen(self, place: Vector) -> Vector {
  (place - @center) * @scale() + @size / 2.0
}

pub fn Camera.to_sea(self, pixel: Vector) -> Vector { (pixel - @size / 2.0) / @scale() + @center }

pub fn Camera.top_left(self) -> Vector { @to_sea(Vector {}) }
pub fn Camera.bottom_right(self) -> Vector { @to_sea(@size) }

// Whether any of a circle might be in the window.
pub fn Camera.sees(self, center: Vector, radius: F64) -> Bool {
  reach = @size / (2.0 * @scale())
  (center.x - @center.x).abs() < reach.x + radius
    and (center.y - @center.y).abs() < reach.y + radius
}
