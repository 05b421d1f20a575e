import ../rules/contract { Contract }
import ../rules/passage { Passage }
import ../rules/pilot
import ../rules/tug { Helm }
import ./lettering { font_size }

// The berg is towed on each compass course in turn for twenty hours, and then left to the pilot.
fn logbook_of(contract: Contract, courses: [u16]) -> Logbook {
  var passage = Passage(contract)
  while passage.voyage.status == :underway {
    var helm = pilot.helm_for(passage.voyage, [])
    if passage.voyage.tow.line is :fast(_)
        and courses.get(passage.voyage.minutes / 1200) is some(degrees) {
      helm = Helm { course: (F64(degrees) - 90.0).to_radians(), power: 1.0 }
    }

    _ = passage.advance(helm)
  }

  passage.logbook
}

fn overwritten(labels: [Label]) -> List<Text> {
  labels
    .filter(label => labels.count(other => other.patch.overlaps(label.patch)) > 1)
    .map(label => label.text)
}

// The labels that cover the middle of a roll's mark or a grounding's.
fn hiding_mishaps(labels: [Label], sheet: Sheet, logbook: Logbook) -> List<Text> {
  mishaps = logbook.entries
    .filter(entry => entry.event is :rolled(_) | :grounded)
    .map(entry => Patch { center: sheet.at(entry.place), half: Vector { x: 3.0, y: 3.0 } })
  labels.filter(label => mishaps.any(mark => mark.overlaps(label.patch))).map(label => label.text)
}

test "a berg that's lost where it started has both of its weights and days in the clear" {
  set_time_limit(120s)
  var passage = Passage(:kettles)
  while passage.voyage.status == :underway { _ = passage.advance(Helm {}) }
  labels = letter_stamps(Sheet { width: 400.0 }, passage.logbook).labels
  expect labels.map(label => label.text) == ["14.0", "Lost", "Day 1", "Day 39"]
  expect overwritten(labels) == []
}

test "where the route runs east and west, no day is written over a weight" {
  labels = letter_stamps(Sheet { width: 400.0 }, logbook_of(:kettles, [0, 90, 90])).labels
  expect overwritten(labels) == []
}

test "a weight doesn't hide a roll or a grounding that happened at its stamp" {
  (sheet, logbook) = (Sheet { width: 400.0 }, logbook_of(:teeth, [0, 0, 90]))
  expect hiding_mishaps(letter_stamps(sheet, logbook).labels, sheet, logbook) == []
}

type Courses = List<u16> where it.size <= 6

test "on any route and any size of chart, each label is on the sheet, by its stamp, and hides nothing" (
  contract: Contract,
  courses: Courses,
) {
  set_time_limit(240s)
  logbook = logbook_of(contract, courses)
  for width in [240.0, 400.0, 680.0] {
    sheet = Sheet { width }
    labels = letter_stamps(sheet, logbook).labels
    expect overwritten(labels) == [] and hiding_mishaps(labels, sheet, logbook) == []
    for label in labels {
      (center, half) = (label.patch.center, label.patch.half)
      expect half.x <= center.x <= width - half.x and half.y <= center.y <= width * 1.75 - half.y

      // These are in lines of text.
      stamp = logbook.stamps.first_where(it => it.minutes == label.minutes) else panic("no stamp")
      reach = if label.kind == :weight { 3.0 } else { 5.0 }
      expect center.distance_to(sheet.at(stamp.place)) <= reach * sheet.font_pixels(font_size)
      expect label.kind == :weight or label.text == "Day {stamp.minutes / (24 * 60) + 1}"
    }
  }
}
