// Which part of the paper chart is in the plan's frame.
import extra/gestures { Motion }
import extra/zoomable/zoom { Extent, Zoom, drawn_at }
import ./paint/paper { Sheet }
import ./rules/vector { Vector }

pub const most_zoom = 10.0

// A track is framed with this many pixels round it, for its arrows and labels. A short one gets no
// more than this many pixels to a chart unit, to leave some sea in sight.
pub const margin = 56.0
const largest_scale = 0.22

// `size` is the frame's, in pixels.
pub data Loupe { size: Vector, zoom: Zoom = Zoom() }

// It zooms in no further than `closest`.
pub fn Loupe.framing(places: [Vector], size: Vector, closest: F64 = most_zoom) -> Loupe {
  var least = places[0], most = places[0]
  for place in places {
    least = Vector { x: min(least.x, place.x), y: min(least.y, place.y) }
    most = Vector { x: max(most.x, place.x), y: max(most.y, place.y) }
  }

  across = min((size.x - 2.0 * margin) / (most.x - least.x), largest_scale)
  down = min((size.y - 2.0 * margin) / (most.y - least.y), largest_scale)
  whole = Loupe { size }.whole()
  middle = whole.at((least + most) / 2.0)
  scale = min(min(across, down) / whole.scale(), closest)
  var loupe = Loupe {
    size,
    zoom: Zoom(scale: scale, x: middle.x / whole.width, y: middle.y / whole.height()),
  }

  // Any motion stops the paper at the frame's edges.
  loupe.follow(loupe.zooming(1.0))
  loupe
}

// The sheet that just fits in the frame.
fn Loupe.whole(self) -> Sheet {
  Sheet { width: min(@size.x, @size.y / Sheet { width: 1.0 }.height()) }
}

fn Loupe.across(self) -> Extent { Extent(@size.x, @whole().width) }
fn Loupe.down(self) -> Extent { Extent(@size.y, @whole().height()) }

pub fn Loupe.sheet(self) -> Sheet {
  Sheet {
    width: @whole().width * @zoom.scale,
    corner: Vector {
      x: drawn_at(0.0, @zoom.x, @zoom.scale, @across()),
      y: drawn_at(0.0, @zoom.y, @zoom.scale, @down()),
    },
  }
}

// Whether a place is in the frame, with this many pixels to spare.
pub fn Loupe.shows(self, place: Vector, edge: F64 = 0.0) -> Bool {
  pixel = @sheet().at(place)
  edge < pixel.x < @size.x - edge and edge < pixel.y < @size.y - edge
}

pub fn Loupe.follow(edit self, motion: Motion) {
  @zoom.follow(motion, @across(), @down(), most_zoom)
}

// The motion that zooms about the middle of the frame.
pub fn Loupe.zooming(self, scale: F64) -> Motion {
  Motion { x: @size.x / 2.0, y: @size.y / 2.0, scale }
}
