test "beyond each side is land, and the way off it is toward the middle of the sea" {
  middle = Vector { x: width / 2.0, y: length / 2.0 }
  expect nearest_shore([], middle).clearance > 1000.0
  for (x, y) in [(1600.0, -200.0), (3400.0, 2900.0), (1600.0, 6000.0), (-200.0, 2900.0)] {
    place = Vector { x, y }
    shore = nearest_shore([], place)
    expect shore.clearance < 0.0 and shore.seaward == (middle - place).unit()
  }
}

test "an island's shore counts when it's the nearest" {
  island = Island { center: Vector { x: 1500.0, y: 3000.0 }, radius: 100.0 }
  shore = nearest_shore([island], Vector { x: 1800.0, y: 3000.0 })
  expect 175.0 < shore.clearance < 225.0 and shore.seaward == Vector { x: 1.0 }
  expect nearest_shore([island], Vector { x: 1550.0, y: 3000.0 }).clearance < 0.0
}
