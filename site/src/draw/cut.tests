test "a stripe that only one of two columns has thins to nothing between them" {
  var pack = Snowpack()
  for places in [[0, 1], [0, 0], [1, 0]] {
    for place in places { pack.add(place) }
    pack.begin_storm()
  }

  bands = bands_at(pack, 0)
  expect bands.map(band => band.color) == [3, 2, 1].map(storm => srgb(tint(storm)))
  expect bands.map(band => band.west.top) == [4, 3, 1].map(meters_deep)
  expect bands.map(band => band.east.top) == [2, 1, 1].map(meters_deep)
}

test "a deep drift shows all forty of its storms, across the whole face" {
  var pack = Snowpack()
  for _ in 0..40 {
    for place in 0..column_count { pack.add(place) }
    pack.begin_storm()
  }

  bands = Cut { probe: 200 }.bands(pack)
  expect bands.size == 140 * 40
  for k, band in bands {
    storm = 40 - k % 40
    expect (band.x - (13.05 + F32(k / 40) * 0.1)).abs() < 0.001
    expect band.west == Heights { bottom: meters_deep(storm - 1), top: meters_deep(storm) }
    expect band.east == band.west and band.color == srgb(tint(storm))
  }
}

test "any six storms in a row have six tints" (first: u16) {
  expect Set.of(List.filled_by(6, k => tint(first + k))).size == 6
}

test "a cut stops at the field's edges" {
  expect Cut { probe: 3 }.west() == 0 and Cut { probe: 470 }.east() == 479
}
