pub fn round_shape(tons: Int) -> Shape { Shape(tons, List.filled(wedge_count, Share(1))) }

test "a round berg is as wide as it's tall, and weighs what that much ice does" {
  // A cylinder 240 m wide and tall holds 10.86 million cubic meters, which weigh 9.77 million tons.
  shape = round_shape(9_770_000)
  expect shape.height == 240 and shape.beam() == 240
  expect shape.stability() == 100
}

test "tons that don't divide evenly are all dealt out" {
  expect round_shape(25).wedges == List.filled(23, 1) + [2]
}

test "a berg that's eaten from one side loses its stability, and then is unstable" {
  var shape = round_shape(9_770_000)

  // A wedge with 64% of its ice reaches 80% as far, so the beam is 120 m + 96 m.
  expect shape.shave(15, 146_500) == 146_500
  expect shape.narrowest_axis() == 3 and shape.beam() == 216
  expect shape.stability() == 50 and not shape.is_unstable()

  // The same again on the far side leaves just 80% of its height.
  _ = shape.shave(3, 146_500)
  expect shape.beam() == 192 and not shape.is_unstable()
  _ = shape.shave(3, 1_000)
  expect shape.is_unstable() and shape.stability() == 0
}

test "a wedge gives up no more than it has" {
  var shape = round_shape(2_400)
  expect shape.shave(0, 500) == 100
  expect shape.reach(0) == 0 and shape.tons() == 2_300
}
