test "zooming keeps the place under the pointer still" {
  var camera = Camera()
  camera.move(0.25, 2, 0)
  expect camera.view().size.x == 24 and camera.to_world(vec2(0.25, 0)).x == 12
}

test "the view never leaves the field" (moves: List<(u8, u8, i8)>, shape: u8) {
  var camera = Camera()
  camera.resize((F32(shape) + 1) / 64)
  for (anchor, scale, slide) in moves {
    camera.move(F32(anchor) / 255, F32(scale) / 64, F32(slide) / 64)
    view = camera.view()
    expect view.top_left.x >= 0 and view.top_left.x + view.size.x <= 48.001
  }
}

test "an edge has more beyond it exactly when a slide that way shows more" (
  moves: List<(u8, u8, i8)>,
  shape: u8,
) {
  var camera = Camera()
  camera.resize((F32(shape) + 1) / 64)
  for (anchor, scale, slide) in moves {
    camera.move(F32(anchor) / 255, F32(scale) / 64, F32(slide) / 64)
  }

  for (edge, slide) in [(Edge.west, 0.5), (Edge.east, -0.5)] {
    var slid = copy camera
    slid.move(0.5, 1, F32(slide))
    share = (slid.view().top_left.x - camera.view().top_left.x).abs() / camera.view().size.x
    expect if camera.edges_with_more().has(edge) { share > 0.0009 } else { share < 0.0011 }
  }
}

test "a phone that was slid while upright shows the whole field when it's turned" {
  var camera = Camera()
  camera.resize(390.0 / 800)
  expect camera.edges_with_more() == [:west, :east]
  camera.move(0.5, 1, -0.5)
  expect camera.edges_with_more() == [:west]
  camera.resize(800.0 / 390)
  expect camera.edges_with_more().is_empty()
}
