import test_tabs { TestColor }
import ./rules/berg { outline }
import ./rules/forecast { forecast }
import ./rules/tow { Tow }
import ./rules/vector { Vector }
import ./watch { Picture, Watch }

with test_tabs

const funnel = TestColor { r: 22, g: 29, b: 40, a: 255 }
const taut_rope = TestColor { r: 255, g: 224, b: 138, a: 255 }
const rope = TestColor { r: 255, g: 177, b: 61, a: 255 }
const clear_water = TestColor { r: 217, g: 255, b: 240, a: 255 }
const danger = TestColor { r: 255, g: 143, b: 125, a: 255 }

// The colors across the way from the berg to the tug, this far short of the tug.
fn across_cable(picture: Picture, tow: Tow, short_by: F64, reach: F64) -> List<TestColor> {
  way = tow.to_tug().unit()
  middle = tow.tug.position - way * short_by
  picture.colors_between(middle - way.sideways() * reach, middle + way.sideways() * reach)
}

test "the cable is drawn from the berg to the tug, paler while it's taut, until it's cast off" {
  set_time_limit(240s)
  var watch = Watch()
  watch.sail_until(it => it.minutes >= 20 * 60)
  hauling = watch.pause()
  expect hauling.color_at(watch.twin.voyage.tow.tug.position) == funnel
  for short_by in [40.0, 90.0, 140.0] {
    expect across_cable(hauling, watch.twin.voyage.tow, short_by, 12.0).has(taut_rope)
  }

  // Nearer the berg it forks, to meet the collar.
  expect across_cable(hauling, watch.twin.voyage.tow, 210.0, 30.0).has(rope)

  watch.resume()
  watch.ring(0.0)
  while watch.twin.voyage.tow.to_tug().length() > 330.0 { watch.pass_frame() }
  eased = across_cable(watch.pause(), watch.twin.voyage.tow, 90.0, 40.0)
  expect eased.has(rope) and not eased.has(taut_rope)

  watch.resume()
  watch.cast_off()
  loose = across_cable(watch.pause(), watch.twin.voyage.tow, 90.0, 40.0)
  expect not loose.has(rope) and not loose.has(taut_rope)
}

test "the forecast's dots lie where the berg then goes, and turn red when that's onto a shore" {
  set_time_limit(240s)
  var watch = Watch()
  watch.sail_until(it => it.minutes >= 20 * 60)

  // She's going north, so a turn to the west bends the track.
  for _ in 0..5 { watch.pass_frame(turn: -1.0) }
  track = forecast(watch.twin.voyage, watch.helm).track
  turning = watch.pause()
  for hour in [4, 8, 15] {
    expect turning.colors_between(track[hour], track[hour + 1]).has(clear_water)
  }

  var sailed = copy watch.twin.voyage
  for hour in [6, 12, 18] {
    for _ in 0..6 * 60 { sailed.advance(watch.helm) }
    expect sailed.tow.berg.position.distance_to(track[hour]) < 25.0

    // These three marks are larger than the dots between them.
    spread = Vector { x: 2.0 }
    expect turning.colors_between(track[hour] - spread, track[hour] + spread)
      .all(color => color == clear_water)
  }

  // A little to the right, there's an island in the way.
  watch.resume()
  for _ in 0..3 { watch.pass_frame(turn: 1.0) }
  while forecast(watch.twin.voyage, watch.helm).minutes_to_grounding is none { watch.pass_frame() }
  doomed = forecast(watch.twin.voyage, watch.helm).track
  colors = watch.pause().colors_between(doomed[8], doomed[9])
  expect colors.has(danger) and not colors.has(clear_water)
}

// The colors from the berg's middle out to its waterline, on the nearer of its two long sides.
fn near_side(edit watch: Watch) -> List<TestColor> {
  (berg, shape) = (copy watch.twin.voyage.tow.berg, copy watch.twin.voyage.ice.shape)
  (corners, axis) = (outline(shape, berg.angle), shape.narrowest_axis())
  nearer = if corners[axis].y > 0.0 { corners[axis] } else { corners[axis + 12] }
  colors = watch.pause().colors_between(berg.position, berg.position + nearer)
  watch.resume()
  colors
}

// How much blue cliff shows below the white top. There's more of it when the berg leans away, and
// less when it leans toward us.
fn cliff_in_sight(edit watch: Watch) -> Int {
  near_side(edit watch).count(color => color.b > 200 and color.r < 135)
}

// The berg rolls in an eddy, where the water is red and the spray is white.
fn is_ice(color: TestColor) -> Bool { color.b > color.r + 20 }

test "the berg is drawn rocking to and fro through its warning, and heeled over as it rolls" {
  set_time_limit(300s)
  var watch = Watch()
  watch.sail_until(it => it.ice.shape.stability() <= 4)
  expect watch.twin.voyage.ice.balance == :upright
  level = cliff_in_sight(edit watch)

  // These are the ends of its first swing and of its third, which is wider.
  var leans = List<Int>()
  for moment in [26, 79, 236, 289] {
    watch.sail_until(it => it.ice.balance is :rocking(minutes) and minutes >= moment - 8)
    leans.push(cliff_in_sight(edit watch) - level)
  }

  expect leans[2] > leans[0] >= 5 and leans[3] < leans[1] <= -5

  // On its side it looks narrower, so there's water where its cliff will be once it has settled.
  watch.sail_until(it => it.ice.balance is :rolling(_))
  expect near_side(edit watch).reversed().find_where(is_ice) is some(short_by) and short_by >= 5
  watch.sail_until(it => it.ice.balance == :upright)
  expect near_side(edit watch).reversed().find_where(is_ice) == 0
}
