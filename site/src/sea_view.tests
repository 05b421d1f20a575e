import test_tabs { TestColor }
import ./helpers { text_of }
import ./rules/berg { outline }
import ./rules/forecast { forecast }
import ./rules/plan { order_for }
import ./rules/vector { Vector, north, toward, turn_between }
import ./watch { Picture, Watch, under_tow }

with test_tabs

pub const funnel = TestColor { r: 22, g: 29, b: 40, a: 255 }
const taut_rope = TestColor { r: 255, g: 224, b: 138, a: 255 }
const rope = TestColor { r: 255, g: 177, b: 61, a: 255 }
const arc = TestColor { r: 255, g: 201, b: 77, a: 255 }
const buoy = TestColor { r: 255, g: 107, b: 61, a: 255 }
const clear_water = TestColor { r: 217, g: 255, b: 240, a: 255 }
const danger = TestColor { r: 255, g: 143, b: 125, a: 255 }

// The colors across the way from the berg to the tug, this far short of the tug.
fn across_cable(picture: Picture, tow: Tow, short_by: F64, reach: F64) -> List<TestColor> {
  way = tow.to_tug().unit()
  middle = tow.tug.position - way * short_by
  picture.colors_between(middle - way.sideways() * reach, middle + way.sideways() * reach)
}

test "the cable is drawn from the berg to the tug, paler while it's taut, until it's cast off" {
  set_time_limit(240s)
  var watch = Watch()
  watch.sail_until(it => it.minutes >= 20 * 60)
  hauling = watch.pause()
  expect hauling.color_at(watch.twin.voyage.tow.tug.position) == funnel
  for short_by in [40.0, 90.0, 140.0] {
    expect across_cable(hauling, watch.twin.voyage.tow, short_by, 12.0).has(taut_rope)
  }

  // Nearer the berg it forks, to meet the collar.
  expect across_cable(hauling, watch.twin.voyage.tow, 210.0, 30.0).has(rope)

  watch.resume()
  watch.ring(0.0)
  while watch.twin.voyage.tow.to_tug().length() > 330.0 { watch.pass_frame() }
  eased = across_cable(watch.pause(), watch.twin.voyage.tow, 90.0, 40.0)
  expect eased.has(rope) and not eased.has(taut_rope)

  watch.resume()
  watch.cast_off()
  loose = across_cable(watch.pause(), watch.twin.voyage.tow, 90.0, 40.0)
  expect not loose.has(rope) and not loose.has(taut_rope)
}

// Steers anticlockwise round the berg for a frame. The tug comes about with its engine stopped, so
// as to stay inside the ring.
fn go_back(edit watch: Watch) {
  to_tug = watch.twin.voyage.tow.to_tug()
  inward = to_tug.unit() * ((200.0 - to_tug.length()) / 70.0 - 0.3)
  off_course = turn_between(watch.helm.course, (inward - to_tug.unit().sideways()).angle())
  watch.ring(if off_course.abs() < 1.0 { 0.5 } else { 0.0 })
  watch.pass_frame(turn: if off_course.abs() < 0.2 { 0.0 } else { off_course.sign() })
}

test "after a change of mind, the arc, the laid line and the percentage run from where the tug turned" {
  set_time_limit(240s)
  var watch = Watch()

  // The tug starts at 260 degrees, turns back at about north, and goes on past where it started.
  watch.sail_until(it => it.tow.bearing_of_tug() >= 340)
  var turned = 0
  while not (180 < watch.twin.voyage.tow.bearing_of_tug() < 210) {
    go_back(edit watch)
    turned = max(turned, (watch.twin.voyage.tow.bearing_of_tug() - 90).floor_mod(360) + 90)
  }

  (berg, here) = (watch.twin.voyage.tow.berg.position, watch.twin.voyage.tow.bearing_of_tug())
  percent =
    text_of(watch.tab, "#advice").strip_prefix("Laying the line: ")?.replace("%", "").to_int()
  expect percent is some(shown) and (shown - (turned - here) * 100 / 360).abs() <= 1

  picture = watch.pause()
  for bearing in here - 15..here + 330 by 30 {
    way = toward(north + F64(bearing).to_radians())
    if (bearing - turned).abs() < 10 { continue }

    is_in_stretch = here < bearing < turned
    expect (picture.color_at(berg + way * 380.0) == arc) == is_in_stretch
    expect picture.colors_between(berg + way * 140.0, berg + way * 260.0).has(rope) == is_in_stretch
  }

  // The line trails from a buoy that's a little behind that point.
  behind = toward(north + F64(turned + 4).to_radians())
  expect picture.colors_between(berg + behind * 140.0, berg + behind * 260.0).has(buoy)
}

test "the forecast's dots lie where the berg then goes, and turn red when that's onto a shore" {
  set_time_limit(240s)
  var watch = Watch()
  watch.sail_until(it => it.minutes >= 20 * 60)

  // She's going north, so a turn to the west bends the track.
  for _ in 0..5 { watch.pass_frame(turn: -1.0) }
  track = forecast(watch.twin.voyage, watch.helm).track
  turning = watch.pause()
  for hour in [4, 8, 15] {
    expect turning.colors_between(track[hour], track[hour + 1]).has(clear_water)
  }

  var sailed = copy watch.twin.voyage
  for hour in [6, 12, 18] {
    for _ in 0..6 * 60 { sailed.advance(watch.helm) }
    expect sailed.tow.berg.position.distance_to(track[hour]) < 25.0

    // These three marks are larger than the dots between them.
    spread = Vector { x: 2.0 }
    expect turning.colors_between(track[hour] - spread, track[hour] + spread)
      .all(color => color == clear_water)
  }

  // A little to the right, there's an island in the way.
  watch.resume()
  for _ in 0..3 { watch.pass_frame(turn: 1.0) }
  while forecast(watch.twin.voyage, watch.helm).minutes_to_grounding is none { watch.pass_frame() }
  doomed = forecast(watch.twin.voyage, watch.helm).track
  colors = watch.pause().colors_between(doomed[8], doomed[9])
  expect colors.has(danger) and not colors.has(clear_water)
}

test "back from the plan, the dots already show a turn, and the advice warns of no grounding" {
  set_time_limit(240s)
  var watch = under_tow(contract: :teeth, minutes: 20 * 60)
  watch.plan()
  watch.order(1, 22, 45)
  watch.tab.click("Carry on")
  expect text_of(watch.tab, "#advice").starts_with("Aground in")

  watch.plan()
  watch.tab.click("Remove order 1")
  watch.order(1, 21, 120)
  watch.tab.click("Carry on")
  expect text_of(watch.tab, "#advice") == "Tow her north to Cinder Bay"

  voyage = watch.twin.voyage
  track = forecast(voyage, watch.helm, orders: [order_for(1, 21, 120)]).track
  expect track[15].x > forecast(voyage, watch.helm).track[15].x + 200.0
  expect watch.pause().colors_between(track[15], track[16]).has(clear_water)
}

// How many pixels wide the pale writing is, to the right of a place. It has to be clear of the
// dots.
fn width_of_label(picture: Picture, place: Vector) -> Int {
  rows = [-2.0, -1.0, 0.0, 1.0, 2.0].map(y => {
    picture.colors_between(place + Vector { x: 12.0, y }, place + Vector { x: 66.0, y })
  })

  is_inked = List.filled_by(54, x => rows.any(row => row[x].g > 180 and row[x].b > 180))
  (is_inked.find_last_where(it => it) else -1) - (is_inked.find(true) else 0) + 1
}

test "twenty hours into the Cold River, the forecast's marks are for 6, 12 and 18 hours" {
  set_time_limit(240s)
  var watch = Watch()
  watch.sail_until(it => it.minutes >= 20 * 60)
  track = forecast(watch.twin.voyage, watch.helm).track
  expect watch.helm.power == 1.0 and track[18].y < track[12].y < track[6].y < track[0].y

  // This window has a pixel to a unit, and is tall enough to take in the last mark.
  picture = watch.pause(width: 1000, height: 2400)

  // A claim says what each one reads. This sees that it's there, and that two have a second digit.
  expect width_of_label(picture, track[9]) == 0 and width_of_label(picture, track[15]) == 0
  six = width_of_label(picture, track[6])
  twelve = width_of_label(picture, track[12])
  eighteen = width_of_label(picture, track[18])
  expect six >= 20 and 5 <= twelve - six <= 10 and (eighteen - twelve).abs() <= 1
}

// The colors from the berg's middle out to its waterline, on the nearer of its two long sides.
fn near_side(edit watch: Watch) -> List<TestColor> {
  (berg, shape) = (copy watch.twin.voyage.tow.berg, copy watch.twin.voyage.ice.shape)
  (corners, axis) = (outline(shape, berg.angle), shape.narrowest_axis())
  nearer = if corners[axis].y > 0.0 { corners[axis] } else { corners[axis + 12] }
  colors = watch.pause().colors_between(berg.position, berg.position + nearer)
  watch.resume()
  colors
}

// How much blue cliff shows below the white top. There's more of it when the berg leans away, and
// less when it leans toward us.
fn cliff_in_sight(edit watch: Watch) -> Int {
  near_side(edit watch).count(color => color.b > 200 and color.r < 135)
}

// The berg rolls in an eddy, where the water is red and the spray is white.
fn is_ice(color: TestColor) -> Bool { color.b > color.r + 20 }

test "the berg is drawn rocking to and fro through its warning, and heeled over as it rolls" {
  set_time_limit(300s)
  var watch = Watch()
  watch.sail_until(it => it.ice.shape.stability() <= 4)
  expect watch.twin.voyage.ice.balance == :upright
  level = cliff_in_sight(edit watch)

  // These are the ends of its first swing and of its third, which is wider.
  var leans = List<Int>()
  for moment in [26, 79, 236, 289] {
    watch.sail_until(it => it.ice.balance is :rocking(minutes) and minutes >= moment - 8)
    leans.push(cliff_in_sight(edit watch) - level)
  }

  expect leans[2] > leans[0] >= 5 and leans[3] < leans[1] <= -5

  // On its side it looks narrower, so there's water where its cliff will be once it has settled.
  watch.sail_until(it => it.ice.balance is :rolling(_))
  expect near_side(edit watch).reversed().find_where(is_ice) is some(short_by) and short_by >= 5
  watch.sail_until(it => it.ice.balance == :upright)
  expect near_side(edit watch).reversed().find_where(is_ice) == 0
}
