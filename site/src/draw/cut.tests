test "a stripe that only one of two columns has thins to nothing between them" {
  var pack = Snowpack()
  for places in [[0, 1], [0, 0], [1, 0]] {
    for place in places { pack.add(place) }
    pack.begin_storm()
  }

  bands = bands_at(pack, 0)
  expect bands.map(band => band.color) == [3, 2, 1].map(storm => srgb(tint(storm)))
  expect bands.map(band => band.west.top) == [4, 3, 1].map(meters_deep)
  expect bands.map(band => band.east.top) == [2, 1, 1].map(meters_deep)
}

test "a cut stops at the field's edges" {
  expect Cut { probe: 3 }.west() == 0 and Cut { probe: 470 }.east() == 479
}
