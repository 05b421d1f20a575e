// What's inked on the paper chart for a plan that's being tried.
import browser
import ../loupe { Loupe }
import ../rules/logbook { Entry }
import ../rules/passage { Passage }
import ../rules/plan { Plan, Row, course_of }
import ../rules/trial { Sighting, Trial }
import ../rules/vector { Vector, toward }
import ../words
import ./colors { gold, ice_blue, ink, paper_color, red_ink }
import ./lettering { Kind, Label, Lettering, Patch, paint_label, square }
import ./marks { mishap_radius, paint_mishap, paint_outline }
import ./paper { Sheet, paint_gale, paint_paper }
import ./strokes { Pen, circle, dash, fill, label, path, polygon, stroke }

const picked_ice = "#8fd8f5"

// These are in pixels, and so is the lettering, however far the chart is zoomed in.
const pin_radius = 9.0
const arrow_length = 46.0
const lettered_as = Sheet { width: 420.0 }

// The course of a row that the trial reaches, in pixels.
pub data Arrow { row: Row, foot: Vector, tip: Vector }

pub fn arrows_of(sheet: Sheet, plan: Plan, trial: Trial) -> List<Arrow> {
  var arrows: List<Arrow> = [arrow(:now, sheet.at(trial.track[0].place), plan.course)]
  for (order, place) in trial.reached {
    arrows.push(arrow(:order(order.hour), sheet.at(place), course_of(order.degrees)))
  }

  arrows
}

fn arrow(row: Row, foot: Vector, course: F64) -> Arrow {
  Arrow { row, foot, tip: foot + toward(course) * arrow_length }
}

// Where arrows lie over each other, the nearest head wins.
pub fn arrow_near(pixel: Vector, reach: F64, arrows: [Arrow]) -> Arrow? {
  touched = arrows.filter(it => pixel.distance_to_segment(it.foot, it.tip) <= reach)
  touched.min_by(it => it.tip.distance_to(pixel))
}

// If a pixel is on her future track, this is the whole hour at which she's nearest to it.
pub fn hour_near(pixel: Vector, reach: F64, sheet: Sheet, trial: Trial) -> Int? {
  points = sheet.all_at(trial.track.map(seen => seen.place))
  gaps =
    List.filled_by(points.size - 1, at => pixel.distance_to_segment(points[at], points[at + 1]))
  if not gaps.any(gap => gap <= reach) { return none }

  on_the_hour =
    List.filled_by(gaps.size, at => at + 1).filter(at => trial.track[at].minutes % 60 == 0)
  nearest = try on_the_hour.min_by(at => points[at].distance_to(pixel))
  trial.track[nearest].minutes / 60
}

// The eddies, the gales and a ringed berg are shown as they'll be when she's `picked`.
pub fn paint_trial(
  pen: Pen,
  loupe: Loupe,
  passage: Passage,
  plan: Plan,
  trial: Trial,
  picked: Sighting,
) {
  sheet = loupe.sheet()
  (contract, hours) = (passage.voyage.contract, F64(picked.minutes) / 60.0)
  pen.save()
  pen.begin_path()
  pen.rect(sheet.corner.x, sheet.corner.y, sheet.width, sheet.height())
  pen.clip()
  paint_paper(pen, sheet, contract, hours)
  for gale in contract.chart().weather.gales { paint_gale(pen, sheet, gale, hours) }
  pen.restore()

  path(pen, sheet.all_at(passage.logbook.track + [trial.track[0].place]))
  dash(pen, "rgb(36 56 74 / 0.6)", 1.5, 4.0, 4.0)

  // A label may have had to stand well off, so a hairline leads to it.
  arrows = arrows_of(sheet, plan, trial)
  captions = captions_of(trial).filter(caption => loupe.shows(caption.place))
  labels = letter(loupe, trial, arrows, captions).labels
  for at, caption in captions {
    path(pen, [sheet.at(caption.place), labels[at].patch.center])
    stroke(pen, "rgb(36 56 74 / 0.45)", 1.0)
  }

  for seen in [trial.track[0]] + trial.stamps {
    paint_outline(pen, corners_of(seen, sheet), seen.tons)
  }

  paint_outline(pen, corners_of(picked, sheet), picked.tons, color: picked_ice)
  circle(pen, sheet.at(picked.place), radius_of(picked, sheet) + 5.0)
  stroke(pen, ice_blue, 2.5)

  path(pen, sheet.all_at(trial.track.map(seen => seen.place)))
  stroke(pen, ink, 3.0)

  for shown in arrows { paint_arrow(pen, shown) }
  for number in 1..arrows.size { paint_pin(pen, arrows[number].foot, number) }
  for entry in trial.entries { paint_mark(pen, sheet, entry) }
  for due in labels { paint_label(pen, lettered_as, due) }
}

fn corners_of(seen: Sighting, sheet: Sheet) -> List<Vector> {
  sheet.all_at(seen.outline.map(corner => seen.place + corner))
}

fn radius_of(seen: Sighting, sheet: Sheet) -> F64 {
  (seen.outline.map(corner => corner.length()).max() else 0.0) * sheet.scale()
}

fn paint_arrow(pen: Pen, shown: Arrow) {
  ahead = (shown.tip - shown.foot).unit()
  path(pen, [shown.foot, shown.tip])
  stroke(pen, ink, 5.0)
  stroke(pen, gold, 2.5)
  base = shown.tip - ahead * 7.0
  polygon(pen, [
    shown.tip + ahead * 9.0,
    base + ahead.sideways() * 8.0,
    base - ahead.sideways() * 8.0,
  ])
  fill(pen, gold)
  stroke(pen, ink, 1.3)
}

fn paint_pin(pen: Pen, center: Vector, number: Int) {
  circle(pen, center, pin_radius)
  fill(pen, gold)
  stroke(pen, ink, 1.3)
  label(pen, "{number}", center, "bold 12px system-ui, sans-serif", ink, gold)
}

// A roll and a grounding have their usual marks, and the start of rocking has a hollow one.
fn paint_mark(pen: Pen, sheet: Sheet, entry: Entry) {
  circle(pen, sheet.at(entry.place), if entry.event == :grounded { 8.0 } else { mishap_radius })
  fill(pen, paper_color)
  if entry.event == :began_rocking { stroke(pen, red_ink, 2.4) }
  paint_mishap(pen, sheet, entry)
}

// No label hides the track, an order, an outline or a mark, or is itself hidden.
fn letter(loupe: Loupe, trial: Trial, arrows: [Arrow], captions: [Caption]) -> Lettering {
  sheet = loupe.sheet()
  var lettering = Lettering(
    out_of_sight(loupe.size)
      + trial.track.map(seen => square(sheet.at(seen.place), 3.0))
      + ([trial.track[0]] + trial.stamps).map(
        seen => square(sheet.at(seen.place), radius_of(seen, sheet))
      )
      + trial.entries.map(entry => square(sheet.at(entry.place), 8.0))
      + arrows
        .flat_map(it => [it.foot, (it.foot + it.tip) / 2.0, it.tip])
        .map(it => square(it, pin_radius))
  )

  for it in captions {
    lettering.add(Label(lettered_as, it.kind, it.text, it.minutes, sheet.at(it.place)))
  }

  lettering
}

// What lies beyond each edge of a frame of this size.
fn out_of_sight(size: Vector) -> List<Patch> {
  beyond = [Vector { x: size.x }, Vector { y: size.y }].flat_map(way => [way, way * -1.0])
  beyond.map(shift => Patch { center: size / 2.0 + shift, half: size / 2.0 })
}

data Caption { kind: Kind, text: Text, minutes: Int, place: Vector }

fn captions_of(trial: Trial) -> List<Caption> {
  var captions = List<Caption>()
  for entry in trial.entries {
    text = match entry.event {
      :grounded => "Aground"
      :began_rocking => "Rocks"
      :rolled(_) => "Rolls"
      :made_fast | :cast_off => continue
    }

    captions.push(Caption { kind: :mishap, text, minutes: entry.minutes, place: entry.place })
  }

  for seen in trial.stamps {
    text = "+{(seen.minutes - trial.track[0].minutes) / 60} h: {words.millions(seen.tons)} Mt"
    captions.push(Caption { kind: :weight, text, minutes: seen.minutes, place: seen.place })
  }

  captions
}
