// How the berg and her mishaps are inked, on the chart of a trial or of an arrival.
import browser
import ../rules/logbook { Entry }
import ../rules/vector { Vector }
import ./colors { ice_blue, ice_white, paper_color, red_ink }
import ./paper { Sheet }
import ./strokes { Pen, circle, dash, fill, path, polygon, stroke }

// The mark of a roll or a grounding is this large on any sheet.
pub const mishap_radius = 5.0

// `corners` are in pixels. A berg that has gone to pieces is left empty, dashed and red.
pub fn paint_outline(pen: Pen, corners: [Vector], tons: Int, color: Str = ice_white) {
  polygon(pen, corners)
  if tons == 0 {
    dash(pen, red_ink, 1.6, 3.0, 3.0)
  } else {
    fill(pen, color)
    stroke(pen, ice_blue, 1.6)
  }
}

pub fn paint_mishap(pen: Pen, sheet: Sheet, entry: Entry) {
  center = sheet.at(entry.place)
  match entry.event {
    :rolled(_) => {
      circle(pen, center, mishap_radius)
      stroke(pen, paper_color, 3.0)
      fill(pen, red_ink)
    }
    :grounded => for lean in [-4.0, 4.0] {
      path(pen, [center - Vector { x: lean, y: 4.0 }, center + Vector { x: lean, y: 4.0 }])
      stroke(pen, red_ink, 2.4)
    }
    else => {}
  }
}
