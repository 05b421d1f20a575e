// What's inked on the paper chart as a voyage goes by.
import browser
import ../rules/passage { Passage }
import ../rules/plan { Order, course_of }
import ../rules/vector { Vector, toward }
import ./colors { gold, ice_blue, ink }
import ./paper { Sheet, paint_gale, paint_paper }
import ./strokes { Pen, circle, fill, path, stroke }

// The chart as it stands during a voyage, with the berg, the tug and the gales where they are now,
// and each order where it will fall.
pub fn paint_progress(pen: Pen, sheet: Sheet, passage: Passage, orders: [(Order, Vector)]) {
  voyage = passage.voyage
  paint_paper(pen, sheet, voyage.contract, voyage.hours())
  for gale in voyage.contract.chart().weather.gales { paint_gale(pen, sheet, gale, voyage.hours()) }
  path(pen, sheet.all_at(passage.logbook.track + [voyage.tow.berg.position]))
  stroke(pen, ink, 1.5)

  circle(pen, sheet.at(voyage.tow.berg.position), max(3.5, 110.0 * sheet.scale()))
  fill(pen, "#fff")
  stroke(pen, ice_blue, 2.0)
  circle(pen, sheet.at(voyage.tow.tug.position), max(2.0, 50.0 * sheet.scale()))
  fill(pen, "#e8432e")

  radius = max(3.0, 65.0 * sheet.scale())
  for (order, place) in orders {
    path(pen, [
      sheet.at(place),
      sheet.at(place) + toward(course_of(order.degrees)) * (radius * 2.8),
    ])
    stroke(pen, ink, 1.5)
    circle(pen, sheet.at(place), radius)
    fill(pen, gold)
    stroke(pen, ink, 1.0)
  }
}
