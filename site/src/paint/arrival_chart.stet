// The chart of a finished voyage: its route, with the berg's outline stamped along it.
import browser
import ../rules/logbook { Stamp }
import ../rules/passage { Passage }
import ../rules/vector { Vector }
import ../words
import ./arrival_labels { enlargement, letter_stamps, mean_radius }
import ./colors { faint_ice_blue, ink, shelf_white }
import ./lettering { paint_label }
import ./marks { paint_mishap, paint_outline }
import ./paper { Sheet, paint_paper }
import ./strokes { Pen, circle, dash, label, path, polygon, stroke }

// This inks in the voyage as far as `minutes`, so that it can be shown being drawn.
pub fn paint_arrival(pen: Pen, sheet: Sheet, passage: Passage, minutes: Int) {
  // Each label so far is written in its place. No test can read that back from the picture.
  claim every due in letter_stamps(sheet, passage.logbook).labels {
    due.minutes > minutes or any label(_, text, at, _, _, _) returned _ {
      text == due.text and identical(at, due.patch.center)
    }
  }

  (voyage, logbook) = (passage.voyage, passage.logbook)
  stamps = logbook.stamps.filter(stamp => stamp.minutes <= minutes)
  paint_paper(pen, sheet, voyage.contract, 0.0)
  paint_caption(pen, sheet, passage)
  path(pen, sheet.all_at(logbook.track[..min(minutes / 60 + 2, logbook.track.size)]))
  stroke(pen, ink, 2.0)
  paint_stamps(pen, sheet, stamps, logbook.stamps[0])
  for entry in logbook.entries {
    if entry.minutes <= minutes { paint_mishap(pen, sheet, entry) }
  }

  for due in letter_stamps(sheet, logbook).labels {
    if due.minutes <= minutes { paint_label(pen, sheet, due) }
  }
}

// A berg can be lost where she set out, and that stamp's ice mustn't show inside her last outline.
fn paint_stamps(pen: Pen, sheet: Sheet, stamps: [Stamp], first: Stamp) {
  for stamp in stamps {
    pen.save()
    if stamp.tons > 0 and stamps.last() is some(last) and last.tons == 0 {
      polygon(pen, corners_of(last, sheet))
      pen.rect(0, 0, sheet.width, sheet.height())
      pen.clip(:evenodd)
    }

    paint_stamp(pen, sheet, stamp, first)
    pen.restore()
  }
}

fn corners_of(stamp: Stamp, sheet: Sheet) -> List<Vector> {
  sheet.all_at(stamp.outline.map(corner => stamp.place + corner * enlargement))
}

// The dotted line round each stamp is the berg as it set out.
fn paint_stamp(pen: Pen, sheet: Sheet, stamp: Stamp, first: Stamp) {
  circle(pen, sheet.at(stamp.place), mean_radius(first) * sheet.scale())
  dash(pen, faint_ice_blue, 1.0, 0.5, 3.0)
  paint_outline(pen, corners_of(stamp, sheet), stamp.tons)
}

// The caption is on the ice shelf, so that a saved chart says what it is.
fn paint_caption(pen: Pen, sheet: Sheet, passage: Passage) {
  spec ice = passage.voyage.ice
  claim any label(_, text, _, _, _, _) returned _ {
    text == "{words.tons(ice.delivered)} of {words.tons(ice.starting_tons)} delivered"
  }

  voyage = passage.voyage
  figures = "{words.tons(voyage.ice.delivered)} of {words.tons(voyage.ice.starting_tons)} delivered"
  label(
    pen,
    voyage.contract.terms().title,
    sheet.at(Vector { x: 1600.0, y: 5950.0 }),
    sheet.font("bold", 15.0),
    ink,
    shelf_white,
  )
  label(
    pen,
    figures,
    sheet.at(Vector { x: 1600.0, y: 6110.0 }),
    sheet.font("italic", 12.0),
    ink,
    shelf_white,
  )
}
