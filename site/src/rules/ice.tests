const even = List.filled(wedge_count, Share(1))

// A berg of 9,600,000 tons, with two opposite wedges melted so far that it's unstable.
fn waisted_ice() -> Ice {
  var ice = Ice(9_600_000, even)
  ice.lose(0, 300_000, :melting)
  ice.lose(12, 300_000, :melting)
  ice
}

fn wait(edit ice: Ice, minutes: Int, is_hauled: Bool = false) {
  for _ in 0..minutes { ice.keep_balance(even, is_hauled) }
}

test "a stable berg neither rocks nor rolls, however long it's left" {
  var ice = Ice(9_600_000, even)
  ice.lose(0, 100_000, :melting)
  wait(edit ice, 3 * 24 * 60)
  expect ice.balance == :upright and ice.rolls == 0
}

test "an unstable berg rocks for seven hours, rolls for two, and is then stable" {
  var ice = waisted_ice()
  wait(edit ice, 420)
  expect ice.balance == :rocking(419) and ice.rolls == 0
  wait(edit ice, 1)
  expect ice.balance == :rolling(0) and ice.rolls == 1
  wait(edit ice, 119)
  expect ice.balance == :rolling(119)
  wait(edit ice, 1)
  expect ice.balance == :upright and ice.shape.stability() == 100
}

test "a roll breaks off 3%, or 10% from a berg that's being hauled" {
  var eased = waisted_ice(), hauled = waisted_ice()
  wait(edit eased, 421)
  wait(edit hauled, 421, is_hauled: true)
  expect (eased.afloat(), eased.melted, eased.broken_off) == (8_730_000, 600_000, 270_000)
  expect (hauled.afloat(), hauled.melted, hauled.broken_off) == (8_100_000, 600_000, 900_000)
}

test "a berg can't be delivered twice" {
  var ice = waisted_ice()
  ice.lose(5, 70, :breaking)
  ice.deliver()
  ice.deliver()
  expect (ice.delivered, ice.melted, ice.broken_off) == (8_999_930, 600_000, 70)
}

test "a berg that breaks up delivers nothing" {
  var ice = waisted_ice()
  ice.break_up()
  ice.deliver()
  expect (ice.delivered, ice.melted, ice.broken_off) == (0, 600_000, 9_000_000)
}
