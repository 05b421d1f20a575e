// Where the words go on the arrival chart. All of it is in the sheet's pixels.
import ../rules/coast
import ../rules/logbook { Logbook, Stamp }
import ../rules/vector { Vector }
import ../words
import ./paper { Sheet }

pub const font_size = 12.0

// A rectangle, which reaches `half` to either side of its center.
pub data Patch { center: Vector, half: Vector }

pub fn Patch.overlaps(self, other: Patch) -> Bool {
  (@center.x - other.center.x).abs() < @half.x + other.half.x
    and (@center.y - other.center.y).abs() < @half.y + other.half.y
}

pub type Kind = weight | day

// `minutes` is the time of the stamp that it belongs to.
pub data Label { kind: Kind, text: Text, minutes: Int, patch: Patch }

pub type Lettering { pub readonly labels: List<Label> = [] }
  // No label is written over another.
  claim every later in 0..@labels.size {
    every earlier in 0..later { not @labels[earlier].patch.overlaps(@labels[later].patch) }
  }

// The stamps' weights come first, in order, and then the days.
pub fn Lettering.new(sheet: Sheet, logbook: Logbook) -> Lettering {
  claim result.labels.size >= logbook.stamps.size
  claim every at, stamp in logbook.stamps { is_weight_of(result.labels[at], stamp, sheet) }

  var lettering = Lettering {}
  for at, stamp in logbook.stamps {
    invariant lettering.labels.size == at
    invariant every done in 0..at {
      is_weight_of(lettering.labels[done], logbook.stamps[done], sheet)
    }

    text = if stamp.tons == 0 { "Lost" } else { words.millions(stamp.tons) }
    patch = Patch { center: sheet.at(stamp.place), half: half_of(text, sheet) }
    lettering.labels.push(Label { kind: :weight, text, minutes: stamp.minutes, patch })
  }

  for stamp in logbook.stamps {
    invariant lettering.labels.size >= logbook.stamps.size
    invariant every at, it in logbook.stamps { is_weight_of(lettering.labels[at], it, sheet) }

    lettering.add_day(sheet, stamp, logbook.stamps)
  }

  lettering
}

spec fn is_weight_of(label: Label, stamp: Stamp, sheet: Sheet) -> Bool {
  label.text == (if stamp.tons == 0 { "Lost" } else { words.millions(stamp.tons) })
    and label.minutes == stamp.minutes
    and identical(label.patch.center, sheet.at(stamp.place))
}

// The day goes beside the first stamp of each day.
fn Lettering.add_day(edit self, sheet: Sheet, stamp: Stamp, all: [Stamp]) {
  claim @labels.size >= old @labels.size
  claim every at, label in old @labels { identical(@labels[at], label) }

  day = stamp.minutes / 1440
  if all.any(other => other.minutes < stamp.minutes and other.minutes / 1440 == day) { return }
  sides = [-440.0, 440.0]
    .map(x => stamp.place + Vector { x })
    .filter(place => 100.0 < place.x < coast.width - 100.0)
  roomiest = sides.max_by(place => room_at(place, stamp, all)) else return
  text = "Day {day + 1}"
  patch = Patch { center: sheet.at(roomiest), half: half_of(text, sheet) }
  @labels.push(Label { kind: :day, text, minutes: stamp.minutes, patch })
}

fn room_at(place: Vector, beside: Stamp, all: [Stamp]) -> F64 {
  others = all.filter(other => other.minutes != beside.minutes)
  others.map(other => other.place.distance_to(place)).min() else 0.0
}

// The fonts differ from one device to the next, so this allows for a wide one.
fn half_of(text: Str, sheet: Sheet) -> Vector {
  Vector { x: 0.3 * F64(text.size), y: 0.55 } * sheet.font_pixels(font_size)
}
