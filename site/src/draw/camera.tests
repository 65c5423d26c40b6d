test "zooming keeps the place under the pointer still" {
  var camera = Camera()
  camera.move(0.25, 2, 0)
  expect camera.view().size.x == 24 and camera.to_world(vec2(0.25, 0)).x == 12
}

test "the view never leaves the field" (moves: List<(u8, u8, i8)>, shape: u8) {
  var camera = Camera()
  camera.resize((F32(shape) + 1) / 64)
  for (anchor, scale, slide) in moves {
    camera.move(F32(anchor) / 255, F32(scale) / 64, F32(slide) / 64)
    view = camera.view()
    expect view.top_left.x >= 0 and view.top_left.x + view.size.x <= 48.001
  }
}
