test "a stretched cable pulls the berg straight toward the tug" {
  // The tug is 350 away, so the cable is stretched by 10 and pulls with 120.
  force = pull(Vector { x: 210.0, y: -280.0 }, Vector {})
  expect force.distance_to(Vector { x: 72.0, y: -96.0 }) < 1e-9
}

test "a slack cable does nothing, even as the tug races away" {
  expect pull(Vector { y: -339.0 }, Vector { y: -200.0 }) == Vector {}
}

test "a stretched cable doesn't push when the tug rushes back" {
  expect pull(Vector { y: -345.0 }, Vector { y: 200.0 }) == Vector {}
}
