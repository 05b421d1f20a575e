import ./rules/coast

test "any track at sea is in the frame, on a phone and on a desk" (xs: (u16, u16), ys: (u16, u16)) {
  size = each(
    Vector { x: 344.0, y: 300.0 },
    Vector { x: 210.0, y: 260.0 },
    Vector { x: 804.0, y: 670.0 },
  )
  ends = [(xs.0, ys.0), (xs.1, ys.1)].map(((x, y)) => {
    Vector { x: F64(x).floor_mod(coast.width), y: F64(y).floor_mod(coast.length) }
  })

  sheet = Loupe.framing(ends, size).sheet()
  for pixel in sheet.all_at(ends) {
    expect 10.0 < pixel.x < size.x - 10.0 and 10.0 < pixel.y < size.y - 10.0
  }
}
