import math { pi, tau }
import random
import test_tabs { BoundingBox, css, wait }
import ./camera { Camera }
import ./helpers { expect_three_percent_broken, is_in_window, number_in, set_sail, text_of }
import ./rules/berg { outline }
import ./rules/contract { Contract }
import ./rules/pilot
import ./rules/tug { Helm }
import ./rules/vector { Vector }
import ./rules/voyage { Voyage }
import ./watch { Watch, under_tow }

with test_tabs

test "the instruments start with the whole berg, and then show what has melted" {
  set_time_limit(120s)
  tab = set_sail()
  expect text_of(tab, ".ledger")
    == "Afloat 12,000,000 t Melted 0 t Broken off 0 t Ordered 5,500,000 t"
  expect text_of(tab, "#stability") == "100%"
  expect text_of(tab, "#advice") == "Circle the berg to make fast"

  wait(5600ms)
  expect text_of(tab, "#clock") == "Day 1, 05:00"
  expect number_in(tab, "#kept") + number_in(tab, "#melted") == 12_000_000

  // The page shows some minute of that hour.
  var voyage = Voyage(:cold_river)
  while voyage.ice.melted < number_in(tab, "#melted") { voyage.advance(Helm {}) }
  expect voyage.minutes / 60 == 5 and voyage.ice.melted == number_in(tab, "#melted")
  expect number_in(tab, "#stability") == voyage.ice.shape.stability()
}

test "the advice's panel changes its look for the last two hours, and a stop then costs only 3%" {
  set_time_limit(240s)
  var watch = Watch()
  watch.sail_until(it => it.ice.balance is :rocking(minutes) and minutes >= 300 - 15)
  tab = watch.tab
  tab.resize(1280, 800)
  expect text_of(tab, ".advice.alarm") == "Rocking! She rolls in 3 h Tow on, and be ready to stop."
  plain_height = tab.bounding_box(css("#advice")).height

  watch.pass_frame()
  expect text_of(tab, ".advice.urgent #advice") == "Stop the engine! She rolls in 2 h"
  expect tab.bounding_box(css("#advice")).height > plain_height

  // This is its longest headline, and no panel may cover another.
  watch.ring(0.0)
  expect text_of(tab, ".advice.urgent #advice") == "Keep the engine stopped. She rolls in 2 h"
  for (width, height) in [(360, 640), (667, 375), (844, 390), (768, 1024), (1001, 768)] {
    tab.resize(width, height)
    advice = tab.bounding_box(css(".advice"))
    expect is_in_window(advice, width, height)
    expect tab.bounding_boxes(css(".panel")).count(panel => panel.overlaps(advice)) == 1
  }

  while watch.twin.voyage.ice.rolls == 0 { watch.pass_frame() }
  expect_three_percent_broken(tab)
}

test "the advice mentions planning when the line is first made fast, and the help teaches it" {
  set_time_limit(120s)
  var watch = Watch()
  tab = watch.tab
  watch.sail_until(it => it.tow.line is :fast(_))
  expect text_of(tab, ".advice span") == "Press Plan to try your turns before you make them."

  watch.sail_to(22 * 60)
  expect text_of(tab, ".advice span") == "The dots show where she'll go on this course."
  watch.plan()
  watch.order(2, 0, 30)
  tab.click("Carry on")
  expect text_of(tab, ".advice span") == "The dots show where she'll go on this plan."

  tab.press("p")
  expect text_of(tab, ".help").contains("Press on her track to add an order")
  expect text_of(tab, ".help").contains("Plan the tow")
}

const phones_on_side = [(568, 320), (667, 331), (640, 360), (667, 375)]

// Boxes round the berg and the tug, as they're drawn in a window of this size. The berg's allows
// for her height and her surf.
fn tow_in_window(voyage: Voyage, width: Int, height: Int) -> List<BoundingBox> {
  (berg, tug) = (voyage.tow.berg, voyage.tow.tug)
  camera = Camera.framing(voyage.tow, Vector { x: F64(width), y: F64(height) })
  reach = outline(voyage.ice.shape, berg.angle).map(it => it.length()).max() else panic("no ice")
  [(berg.position, reach + 25.0), (tug.position, 35.0)].map(((place, radius)) => {
    corner = camera.to_screen(place - Vector { x: radius, y: radius })
    side = 2.0 * radius * camera.scale()
    BoundingBox { x: corner.x, y: corner.y, width: side, height: side }
  })
}

test "towing north on a small phone that's on its side, no panel covers the berg or the tug" {
  set_time_limit(120s)
  var watch = under_tow(has_touch_screen: each(false, true))
  watch.set_course(0)
  watch.skip_to(26 * 60)
  for (width, height) in phones_on_side {
    watch.tab.resize(width, height)
    tow = tow_in_window(watch.twin.voyage, width, height)
    for panel in watch.tab.bounding_boxes(css(".panel")) {
      expect not tow.any(box => box.overlaps(panel))
    }
  }
}

// Each half hour under tow of some wild voyages, which stop, turn about and wear the berg small.
fn wild_tows() -> List<Voyage> {
  var rng = random.new(1), seen = List<Voyage>()
  for contract in Contract.all[..] + Contract.all {
    var voyage = Voyage(contract), helm = Helm {}
    while voyage.status == :underway and voyage.minutes < 200 * 60 {
      if rng.below(8 * 60) == 0 {
        turn = if rng.below(2) == 0 { pi } else { rng.float() * tau }
        helm = Helm { course: helm.course + turn, power: if rng.below(5) == 0 { 0.0 } else { 1.0 } }
      }

      is_towing = voyage.tow.line is :fast(_)
      if is_towing and voyage.minutes % 30 == 0 { seen.push(voyage) }
      voyage.advance(if is_towing { helm } else { pilot.helm_for(voyage, []) })
    }
  }

  seen
}

// These lie at the corners of each range of sizes that has a layout of its own.
const wide_windows = [
  (568, 378), (700, 320), (700, 466), (701, 320), (701, 361), (701, 467), (780, 520), (844, 390),
  (782, 521), (1000, 521), (1000, 666), (1001, 520), (1001, 521), (1280, 800),
]

test "in any wide window, the advice is whole, and clear of the other panels and of any tow" {
  set_time_limit(480s)
  tows = wild_tows()
  windows = (phones_on_side[..] + wide_windows).map(((width, height)) => {
    (width, height, tows.flat_map(voyage => tow_in_window(voyage, width, height)))
  })

  // A touch screen has the taller buttons.
  var watch = Watch(has_touch_screen: true), said = Set<Text>()
  tab = watch.tab
  while watch.twin.voyage.ice.rolls == 0 {
    // A countdown's hours make no new wording.
    wording = text_of(tab, ".advice").bytes.filter(it => not it.is_digit()).utf8_lossy()
    if not said.has(wording) {
      _ = said.add(wording)
      for (width, height, tow) in windows {
        tab.resize(width, height)
        panels = tab.bounding_boxes(css(".panel"))
        for at, panel in panels {
          expect is_in_window(panel, width, height)
          expect not panels[..at].any(other => other.overlaps(panel))
        }

        advice = tab.bounding_box(css(".advice"))
        expect not tow.any(box => box.overlaps(advice))
        expect not tab.overflows_horizontally(css(".advice"))
      }

      tab.resize(320, 240)
    }

    hour = watch.twin.voyage.minutes / 60
    watch.sail_until(it => it.minutes / 60 > hour)
  }

  expect said.has(
    "Keep the engine stopped. She rolls in  h Hauling as she goes over tears off more ice."
  )
}
