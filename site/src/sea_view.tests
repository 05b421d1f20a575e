import test_tabs { TestColor }
import ./rules/tow { Tow }
import ./watch { Picture, Watch }

with test_tabs

const funnel = TestColor { r: 22, g: 29, b: 40, a: 255 }
const taut_rope = TestColor { r: 255, g: 224, b: 138, a: 255 }
const rope = TestColor { r: 255, g: 177, b: 61, a: 255 }

// The colors across the way from the berg to the tug, this far short of the tug.
fn across_cable(picture: Picture, tow: Tow, short_by: F64, reach: F64) -> List<TestColor> {
  way = tow.to_tug().unit()
  middle = tow.tug.position - way * short_by
  picture.colors_between(middle - way.sideways() * reach, middle + way.sideways() * reach)
}

test "the cable is drawn from the berg to the tug, paler while it's taut, until it's cast off" {
  set_time_limit(240s)
  var watch = Watch()
  watch.sail_until(it => it.minutes >= 20 * 60)
  hauling = watch.pause()
  expect hauling.color_at(watch.twin.voyage.tow.tug.position) == funnel
  for short_by in [40.0, 90.0, 140.0] {
    expect across_cable(hauling, watch.twin.voyage.tow, short_by, 12.0).has(taut_rope)
  }

  // Nearer the berg it forks, to meet the collar.
  expect across_cable(hauling, watch.twin.voyage.tow, 210.0, 30.0).has(rope)

  watch.resume()
  watch.ring(0.0)
  while watch.twin.voyage.tow.to_tug().length() > 330.0 { watch.pass_frame() }
  eased = across_cable(watch.pause(), watch.twin.voyage.tow, 90.0, 40.0)
  expect eased.has(rope) and not eased.has(taut_rope)

  watch.resume()
  watch.cast_off()
  loose = across_cable(watch.pause(), watch.twin.voyage.tow, 90.0, 40.0)
  expect not loose.has(rope) and not loose.has(taut_rope)
}
