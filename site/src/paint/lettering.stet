// Where the words go on a chart, so that they hide nothing. All of it is in the sheet's pixels.
import browser
import math { tau }
import ../rules/vector { Vector, north, toward }
import ./colors { ice_blue, ice_white, ink, paper_color, red_ink }
import ./paper { Sheet }
import ./strokes { Pen }

pub const font_size = 12.0

// A rectangle, which reaches `half` to either side of its center.
pub data Patch { center: Vector, half: Vector }

pub fn square(center: Vector, half: F64) -> Patch {
  Patch { center, half: Vector { x: half, y: half } }
}

pub fn Patch.overlaps(self, other: Patch) -> Bool {
  (@center.x - other.center.x).abs() < @half.x + other.half.x
    and (@center.y - other.center.y).abs() < @half.y + other.half.y
}

pub type Kind = weight | day | mishap

// `minutes` is the time of the outline or the mishap that it names.
pub data Label { kind: Kind, text: Text, minutes: Int, patch: Patch }

// The fonts differ from one device to the next, so this allows for a wide one.
pub fn half_of(text: Str, sheet: Sheet) -> Vector {
  Vector { x: 0.3 * F64(text.size), y: 0.55 } * sheet.font_pixels(font_size)
}

pub fn Label.new(sheet: Sheet, kind: Kind, text: Str, minutes: Int, center: Vector) -> Label {
  claim result.text == text and result.minutes == minutes

  Label { kind, text, minutes, patch: Patch { center, half: half_of(text, sheet) } }
}

// `marks` are what's drawn so small that a label could hide it.
pub type Lettering { marks: List<Patch>, pub readonly labels: List<Label> = [] }
  // No label is written over another, or over a mark.
  claim every later in 0..@labels.size {
    every earlier in 0..later { not @labels[earlier].patch.overlaps(@labels[later].patch) }
  }
  claim every label in @labels {
    every mark in @marks { not mark.overlaps(label.patch) }
  }

pub fn Lettering.new(take marks: List<Patch>) -> Lettering {
  claim result.labels.is_empty()

  Lettering { marks }
}

pub fn Lettering.is_clear(self, patch: Patch) -> Bool {
  not @marks.any(mark => mark.overlaps(patch))
    and not @labels.any(label => label.patch.overlaps(patch))
}

// Writes a label where it's wanted, or as near to that as there's room.
pub fn Lettering.add(edit self, wanted: Label) {
  claim @labels.size == old @labels.size + 1
  claim @labels[@labels.size - 1].text == wanted.text
    and @labels[@labels.size - 1].minutes == wanted.minutes
  claim every at, label in old @labels { identical(@labels[at], label) }

  @labels.push(Label { ..wanted, patch: @room_near(wanted.patch) })
}

fn Lettering.room_near(self, wanted: Patch) -> Patch {
  claim @is_clear(result)
  claim if @is_clear(wanted) { identical(result, wanted) }

  if @is_clear(wanted) { return wanted }

  var distance = 0.0
  loop {
    distance += 2.0
    for eighth in 0..8 {
      shift = toward(north + tau * F64(eighth) / 8.0) * distance
      moved = Patch { ..wanted, center: wanted.center + shift }
      if @is_clear(moved) { return moved }
    }
  }
}

pub fn paint_label(pen: Pen, sheet: Sheet, due: Label) {
  (style, color, halo) = match due.kind {
    :weight => ("bold", ice_blue, ice_white)
    :day => ("italic", ink, paper_color)
    :mishap => ("bold", red_ink, paper_color)
  }

  strokes.label(pen, due.text, due.patch.center, sheet.font(style, font_size), color, halo)
}
