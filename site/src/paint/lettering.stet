// Where the words go on a chart, so that they hide nothing. All of it is in the sheet's pixels.
import browser
import math { tau }
import ../rules/coast
import ../rules/logbook { Logbook, Stamp }
import ../rules/vector { Vector, north, toward }
import ../words
import ./colors { ice_blue, ice_white, ink, paper_color, red_ink }
import ./marks { mishap_radius }
import ./paper { Sheet }
import ./strokes { Pen }

pub const font_size = 12.0

// At their own size the outlines would be too small to compare.
pub const enlargement = 2.1

// A rectangle, which reaches `half` to either side of its center.
pub data Patch { center: Vector, half: Vector }

fn Patch.overlaps(self, other: Patch) -> Bool {
  (@center.x - other.center.x).abs() < @half.x + other.half.x
    and (@center.y - other.center.y).abs() < @half.y + other.half.y
}

pub type Kind = weight | day | mishap

// `minutes` is the time of the stamp that it belongs to.
pub data Label { kind: Kind, text: Text, minutes: Int, patch: Patch }

// `marks` are what's drawn so small that a label could hide it.
pub type Lettering { marks: List<Patch>, pub readonly labels: List<Label> = [] }
  // No label is written over another, or over a mark.
  claim every later in 0..@labels.size {
    every earlier in 0..later { not @labels[earlier].patch.overlaps(@labels[later].patch) }
  }
  claim every label in @labels {
    every mark in @marks { not mark.overlaps(label.patch) }
  }

// The stamps' weights come first, in order, and then the days.
pub fn Lettering.new(sheet: Sheet, logbook: Logbook) -> Lettering {
  claim result.labels.size >= logbook.stamps.size
  claim every at, stamp in logbook.stamps { is_weight_of(result.labels[at], stamp) }

  var lettering = Lettering { marks: marks_of(sheet, logbook) }
  for at, stamp in logbook.stamps {
    invariant lettering.labels.size == at
    invariant every done in 0..at { is_weight_of(lettering.labels[done], logbook.stamps[done]) }

    lettering.add_weight(sheet, stamp)
  }

  for stamp in logbook.stamps { lettering.add_day(sheet, stamp, logbook.stamps) }

  lettering
}

// The chart of a trial finds its own marks, and then adds its labels one by one.
pub fn Lettering.around(take marks: List<Patch>) -> Lettering { Lettering { marks } }

pub fn Lettering.add_near(
  edit self,
  sheet: Sheet,
  kind: Kind,
  text: Str,
  minutes: Int,
  center: Vector,
) {
  patch = @room_near(Patch { center, half: half_of(text, sheet) })
  @labels.push(Label { kind, text, minutes, patch })
}

spec fn is_weight_of(label: Label, stamp: Stamp) -> Bool {
  label.text == (if stamp.tons == 0 { "Lost" } else { words.millions(stamp.tons) })
    and label.minutes == stamp.minutes
}

// These are the rolls, the groundings and the outline of a berg that was lost.
fn marks_of(sheet: Sheet, logbook: Logbook) -> List<Patch> {
  mishaps = logbook.entries
    .filter(entry => entry.event is :rolled(_) | :grounded)
    .map(entry => square(sheet.at(entry.place), mishap_radius))
  mishaps + logbook.stamps.filter(stamp => stamp.tons == 0).map(stamp => patch_of(stamp, sheet))
}

fn Lettering.is_clear(self, patch: Patch) -> Bool {
  not @marks.any(mark => mark.overlaps(patch))
    and not @labels.any(label => label.patch.overlaps(patch))
}

// The weight goes in the middle of the outline, or as near to that as there's room.
fn Lettering.add_weight(edit self, sheet: Sheet, stamp: Stamp) {
  claim @labels.size == old @labels.size + 1 and is_weight_of(@labels[@labels.size - 1], stamp)
  claim every at, label in old @labels { identical(@labels[at], label) }

  text = if stamp.tons == 0 { "Lost" } else { words.millions(stamp.tons) }
  patch = @room_near(Patch { center: sheet.at(stamp.place), half: half_of(text, sheet) })
  @labels.push(Label { kind: :weight, text, minutes: stamp.minutes, patch })
}

fn Lettering.room_near(self, wanted: Patch) -> Patch {
  claim @is_clear(result)
  claim if @is_clear(wanted) { identical(result, wanted) }

  if @is_clear(wanted) { return wanted }

  var distance = 0.0
  loop {
    distance += 2.0
    for eighth in 0..8 {
      shift = toward(north + tau * F64(eighth) / 8.0) * distance
      moved = Patch { ..wanted, center: wanted.center + shift }
      if @is_clear(moved) { return moved }
    }
  }
}

// The day goes beside the first stamp of each day, or else above or below it. If there's no room
// there either, it's left out.
fn Lettering.add_day(edit self, sheet: Sheet, stamp: Stamp, all: [Stamp]) {
  claim @labels.size >= old @labels.size
  claim every at, label in old @labels { identical(@labels[at], label) }

  day = stamp.minutes / 1440
  if all.any(other => other.minutes < stamp.minutes and other.minutes / 1440 == day) { return }

  text = "Day {day + 1}"
  half = half_of(text, sheet)

  // It stands clear of the dotted line round the stamp, which is as large as the first.
  away = (patch_of(all[0], sheet).half + half) / sheet.scale() + Vector { x: 30.0, y: 30.0 }
  for way in [Vector { x: away.x }, Vector { y: away.y }] {
    sides = [stamp.place - way, stamp.place + way].filter(is_at_sea)
    for place in sides.sorted_by(side => -room_at(side, stamp, all)) {
      patch = Patch { center: sheet.at(place), half }
      if @is_clear(patch) and not all.any(other => patch_of(other, sheet).overlaps(patch)) {
        @labels.push(Label { kind: :day, text, minutes: stamp.minutes, patch })
        return
      }
    }
  }
}

// The margins have the port's name and the caption.
fn is_at_sea(place: Vector) -> Bool {
  100.0 < place.x < coast.width - 100.0 and 0.0 < place.y < coast.length - 100.0
}

fn room_at(place: Vector, beside: Stamp, all: [Stamp]) -> F64 {
  others = all.filter(other => other.minutes != beside.minutes)
  others.map(other => other.place.distance_to(place)).min() else 0.0
}

// How far a stamp's outline reaches on the chart, in chart units.
pub fn mean_radius(stamp: Stamp) -> F64 {
  stamp.outline.sum(corner => corner.length()) / F64(stamp.outline.size) * enlargement
}

fn patch_of(stamp: Stamp, sheet: Sheet) -> Patch {
  square(sheet.at(stamp.place), mean_radius(stamp) * sheet.scale())
}

pub fn square(center: Vector, half: F64) -> Patch {
  Patch { center, half: Vector { x: half, y: half } }
}

// The fonts differ from one device to the next, so this allows for a wide one.
fn half_of(text: Str, sheet: Sheet) -> Vector {
  Vector { x: 0.3 * F64(text.size), y: 0.55 } * sheet.font_pixels(font_size)
}

pub fn paint_label(pen: Pen, sheet: Sheet, due: Label) {
  (style, color, halo) = match due.kind {
    :weight => ("bold", ice_blue, ice_white)
    :day => ("italic", ink, paper_color)
    :mishap => ("bold", red_ink, paper_color)
  }

  strokes.label(pen, due.text, due.patch.center, sheet.font(style, font_size), color, halo)
}
