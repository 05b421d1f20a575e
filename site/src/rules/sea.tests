pub fn straight_stream(speed: F64) -> Stream {
  Stream { middle: 1600.0, swing: 0.0, wavelength: 1000.0, phase: 0.0, half_width: 400.0, speed }
}

const eddy = Eddy { home: Vector { x: 1600.0, y: 3000.0 }, radius: 400.0, swirl: 20.0, heat: 2.0 }

test "a stream is fastest in its middle, and doesn't reach past its edge" {
  sea = Sea { streams: [straight_stream(20.0)] }
  expect sea.current_at(Vector { x: 1600.0, y: 500.0 }, 0.0) == Vector { y: -20.0 }
  expect sea.current_at(Vector { x: 1800.0, y: 500.0 }, 0.0) == Vector { y: -15.0 }
  expect sea.current_at(Vector { x: 2001.0, y: 500.0 }, 0.0) == Vector {}
}

test "a winding stream flows along its own bends" {
  stream = Stream { ..straight_stream(20.0), swing: 300.0 }
  here = Vector { x: stream.x_at(1000.0), y: 1000.0 }
  later = here + Sea { streams: [stream] }.current_at(here, 0.0)
  expect later.y < here.y and later.x.is_near(stream.x_at(later.y), 0.1)
}

test "ice melts faster in the north, and slower in a stream from the south" {
  port = Vector { x: 1600.0, y: 0.0 }
  expect Sea {}.open_melt_at(Vector { x: 1600.0, y: coast.length }) == 0.08
  expect Sea {}.open_melt_at(port).is_near(0.28, 1e-9)
  expect Sea { streams: [straight_stream(20.0)] }.open_melt_at(port).is_near(0.14, 1e-9)
  expect Sea { streams: [straight_stream(-20.0)] }.open_melt_at(port).is_near(0.28, 1e-9)
}

test "a clockwise eddy runs north on its western side" {
  current = Sea { eddies: [eddy] }.current_at(eddy.center(5.0) - Vector { x: 200.0 }, 5.0)
  expect current.distance_to(Vector { y: -19.5 }) < 1e-9
}

test "an eddy melts only ice that's inside it and faces it" {
  sea = Sea { eddies: [eddy] }
  east = Vector { x: 1.0 }
  inside = eddy.center(5.0) - east * 200.0
  warmth = sea.warmth_near(inside, 0.0, 5.0)[0]
  expect warmth.melt_at(inside, east).is_near(1.5, 1e-9)
  expect warmth.melt_at(inside, east * -1.0) == 0.0
  expect warmth.melt_at(inside - east * 201.0, east) == 0.0
}

test "an eddy is near a berg whose edge is inside it, though its middle isn't" {
  outside = eddy.center(5.0) - Vector { x: 500.0 }
  expect Sea { eddies: [eddy] }.warmth_near(outside, 101.0, 5.0).size == 1
  expect Sea { eddies: [eddy] }.warmth_near(outside, 99.0, 5.0).is_empty()
}
