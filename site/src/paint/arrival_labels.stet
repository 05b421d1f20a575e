// Where the weights and the days go on the arrival's chart.
import ../rules/coast
import ../rules/logbook { Logbook, Stamp }
import ../rules/vector { Vector }
import ../words
import ./lettering { Label, Lettering, Patch, half_of, square }
import ./marks { mishap_radius }
import ./paper { Sheet }

// At their own size the outlines would be too small to compare.
pub const enlargement = 2.1

// The stamps' weights come first, in order, and then the days.
pub fn letter_stamps(sheet: Sheet, logbook: Logbook) -> Lettering {
  claim result.labels.size >= logbook.stamps.size
  claim every at, stamp in logbook.stamps { is_weight_of(result.labels[at], stamp) }

  var lettering = Lettering(marks_of(sheet, logbook))
  for at, stamp in logbook.stamps {
    invariant lettering.labels.size == at
    invariant every done in 0..at { is_weight_of(lettering.labels[done], logbook.stamps[done]) }

    text = if stamp.tons == 0 { "Lost" } else { words.millions(stamp.tons) }
    lettering.add(Label(sheet, :weight, text, stamp.minutes, sheet.at(stamp.place)))
  }

  for stamp in logbook.stamps { add_day(edit lettering, sheet, stamp, logbook.stamps) }

  lettering
}

spec fn is_weight_of(label: Label, stamp: Stamp) -> Bool {
  label.text == (if stamp.tons == 0 { "Lost" } else { words.millions(stamp.tons) })
    and label.minutes == stamp.minutes
}

// These are the rolls, the groundings and the outline of a berg that was lost.
fn marks_of(sheet: Sheet, logbook: Logbook) -> List<Patch> {
  mishaps = logbook.entries
    .filter(entry => entry.event is :rolled(_) | :grounded)
    .map(entry => square(sheet.at(entry.place), mishap_radius))
  mishaps + logbook.stamps.filter(stamp => stamp.tons == 0).map(stamp => patch_of(stamp, sheet))
}

// The day goes beside the first stamp of each day, or else above or below it. If there's no room
// there either, it's left out.
fn add_day(edit lettering: Lettering, sheet: Sheet, stamp: Stamp, all: [Stamp]) {
  claim lettering.labels.size >= old lettering.labels.size
  claim every at, label in old lettering.labels { identical(lettering.labels[at], label) }

  day = stamp.minutes / 1440
  if all.any(other => other.minutes < stamp.minutes and other.minutes / 1440 == day) { return }

  text = "Day {day + 1}"
  half = half_of(text, sheet)

  // It stands clear of the dotted line round the stamp, which is as large as the first.
  away = (patch_of(all[0], sheet).half + half) / sheet.scale() + Vector { x: 30.0, y: 30.0 }
  for way in [Vector { x: away.x }, Vector { y: away.y }] {
    sides = [stamp.place - way, stamp.place + way].filter(is_at_sea)
    for place in sides.sorted_by(side => -room_at(side, stamp, all)) {
      patch = Patch { center: sheet.at(place), half }
      if lettering.is_clear(patch)
          and not all.any(other => patch_of(other, sheet).overlaps(patch)) {
        lettering.add(Label { kind: :day, text, minutes: stamp.minutes, patch })
        return
      }
    }
  }
}

// The margins have the port's name and the caption.
fn is_at_sea(place: Vector) -> Bool {
  100.0 < place.x < coast.width - 100.0 and 0.0 < place.y < coast.length - 100.0
}

fn room_at(place: Vector, beside: Stamp, all: [Stamp]) -> F64 {
  others = all.filter(other => other.minutes != beside.minutes)
  others.map(other => other.place.distance_to(place)).min() else 0.0
}

// How far a stamp's outline reaches on the chart, in chart units.
pub fn mean_radius(stamp: Stamp) -> F64 {
  stamp.outline.sum(corner => corner.length()) / F64(stamp.outline.size) * enlargement
}

fn patch_of(stamp: Stamp, sheet: Sheet) -> Patch {
  square(sheet.at(stamp.place), mean_radius(stamp) * sheet.scale())
}
