// The chart of a finished voyage: its route, with the berg's outline stamped along it.
import browser
import ../rules/logbook { Entry, Stamp }
import ../rules/passage { Passage }
import ../rules/vector { Vector }
import ../words
import ./lettering { Label, Lettering, enlargement, font_size, mean_radius, mishap_radius }
import ./paper { Sheet, ink, paint_paper, paper }
import ./strokes { Pen, circle, dash, fill, label, path, polygon, stroke }

pub const red_ink = "#b8402a"

// This inks in the voyage as far as `minutes`, so that it can be shown being drawn.
pub fn paint_arrival(pen: Pen, sheet: Sheet, passage: Passage, minutes: Int) {
  // Each label so far is written in its place. No test can read that back from the picture.
  claim every due in Lettering(sheet, passage.logbook).labels {
    due.minutes > minutes or any label(_, text, at, _, _, _) returned _ {
      text == due.text and identical(at, due.patch.center)
    }
  }

  (voyage, logbook) = (passage.voyage, passage.logbook)
  stamps = logbook.stamps.filter(stamp => stamp.minutes <= minutes)
  paint_paper(pen, sheet, voyage.contract, 0.0)
  paint_caption(pen, sheet, passage)
  path(pen, sheet.all_at(logbook.track[..min(minutes / 60 + 2, logbook.track.size)]))
  stroke(pen, ink, 2.0)
  paint_stamps(pen, sheet, stamps, logbook.stamps[0])
  for entry in logbook.entries {
    if entry.minutes <= minutes { paint_mishap(pen, sheet, entry) }
  }

  for due in Lettering(sheet, logbook).labels {
    if due.minutes <= minutes { paint_label(pen, sheet, due) }
  }
}

// A berg can be lost where she set out, and that stamp's ice mustn't show inside her last outline.
fn paint_stamps(pen: Pen, sheet: Sheet, stamps: [Stamp], first: Stamp) {
  for stamp in stamps {
    pen.save()
    if stamp.tons > 0 and stamps.last() is some(last) and last.tons == 0 {
      trace_outline(pen, sheet, last)
      pen.rect(0, 0, sheet.width, sheet.height())
      pen.clip(:evenodd)
    }

    paint_stamp(pen, sheet, stamp, first)
    pen.restore()
  }
}

fn trace_outline(pen: Pen, sheet: Sheet, stamp: Stamp) {
  polygon(pen, sheet.all_at(stamp.outline.map(corner => stamp.place + corner * enlargement)))
}

// The dotted line round each stamp is the berg as it set out.
fn paint_stamp(pen: Pen, sheet: Sheet, stamp: Stamp, first: Stamp) {
  circle(pen, sheet.at(stamp.place), mean_radius(first) * sheet.scale())
  dash(pen, "rgb(20 96 143 / 0.55)", 1.0, 0.5, 3.0)
  trace_outline(pen, sheet, stamp)
  if stamp.tons == 0 {
    dash(pen, red_ink, 1.6, 3.0, 3.0)
  } else {
    fill(pen, "#f0fbff")
    stroke(pen, "#14608f", 1.6)
  }
}

pub fn paint_label(pen: Pen, sheet: Sheet, due: Label) {
  (style, color, halo) = match due.kind {
    :weight => ("bold", "#14608f", "#f0fbff")
    :day => ("italic", ink, paper)
    :mishap => ("bold", red_ink, paper)
  }

  label(pen, due.text, due.patch.center, sheet.font(style, font_size), color, halo)
}

pub fn paint_mishap(pen: Pen, sheet: Sheet, entry: Entry) {
  center = sheet.at(entry.place)
  match entry.event {
    :rolled(_) => {
      circle(pen, center, mishap_radius)
      stroke(pen, paper, 3.0)
      fill(pen, red_ink)
    }
    :grounded => for lean in [-4.0, 4.0] {
      path(pen, [center - Vector { x: lean, y: 4.0 }, center + Vector { x: lean, y: 4.0 }])
      stroke(pen, red_ink, 2.4)
    }
    else => {}
  }
}

// The caption is on the ice shelf, so that a saved chart says what it is.
fn paint_caption(pen: Pen, sheet: Sheet, passage: Passage) {
  spec ice = passage.voyage.ice
  claim any label(_, text, _, _, _, _) returned _ {
    text == "{words.tons(ice.delivered)} of {words.tons(ice.starting_tons)} delivered"
  }

  voyage = passage.voyage
  figures = "{words.tons(voyage.ice.delivered)} of {words.tons(voyage.ice.starting_tons)} delivered"
  shelf = "#fbfaf4"
  label(
    pen,
    voyage.contract.terms().title,
    sheet.at(Vector { x: 1600.0, y: 5950.0 }),
    sheet.font("bold", 15.0),
    ink,
    shelf,
  )
  label(
    pen,
    figures,
    sheet.at(Vector { x: 1600.0, y: 6110.0 }),
    sheet.font("italic", 12.0),
    ink,
    shelf,
  )
}
