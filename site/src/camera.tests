import ./rules/berg { Berg }
import ./rules/tug { Tug }

test "a pixel and the place under it convert both ways" {
  camera = Camera {
    center: Vector { x: 1000.0, y: 2000.0 },
    span: 1600.0,
    size: Vector { x: 1280.0, y: 800.0 },
  }

  expect camera.to_sea(Vector { x: 740.0, y: 0.0 }) == Vector { x: 1200.0, y: 1200.0 }
  expect camera.to_screen(Vector { x: 1200.0, y: 1200.0 }) == Vector { x: 740.0, y: 0.0 }
}

test "a loose tug is in sight on a phone, however far it strays" (x: i16, y: i16) {
  tug = Tug { position: Vector { x: F64(x), y: F64(y) } }
  tow = Tow { berg: Berg { position: Vector {} }, tug }
  expect Camera.framing(tow, Vector { x: 390.0, y: 800.0 }).sees(tug.position, 0.0)
}
