fn lap_through(start: Bearing, bearings: [Bearing]) -> Lap {
  var lap = Lap(start)
  for bearing in bearings { lap.move_to(bearing) }
  lap
}

test "a whole circle in either direction completes a lap, and a degree less doesn't" {
  expect lap_through(300, [40, 140, 240, 300]).is_complete()
  expect lap_through(30, [290, 190, 90, 30]).is_complete()
  almost = lap_through(300, [40, 140, 240, 299])
  expect not almost.is_complete() and almost.percent() == 99
}

test "going back unwinds the line, until the stretch from where it turned is the longer" {
  unwound = lap_through(0, [100, 200, 300, 200])
  expect (unwound.start(), unwound.swept(), unwound.percent()) == (0, 200, 55)
  reversed = lap_through(0, [100, 200, 300, 200, 90])
  expect (reversed.start(), reversed.swept(), reversed.percent()) == (300, -210, 58)
}

test "a tug that never crosses one bearing never completes a lap" (path: List<u8>) {
  var lap = Lap(0)
  for stop in path {
    // It goes by way of due south, and so never passes through the northwest.
    lap.move_to(179)
    lap.move_to(Int(stop))
    expect not lap.is_complete()
  }
}
