// Returns how many storms began.
fn pass(edit weather: Weather, seconds: Int) -> Int {
  var storms = 0
  for _ in 0..seconds * 60 { storms += Int(weather.step(1.0 / 60.0)) }
  storms
}

test "storms and lulls take turns by themselves" {
  var weather = Weather(1)
  expect weather.is_stormy
  expect pass(edit weather, 10) == 0 and weather.is_stormy
  expect pass(edit weather, 15) == 0 and not weather.is_stormy
  expect pass(edit weather, 15) == 1 and weather.is_stormy
}

test "a gale that's raised in a lull is a new storm, and blows itself out" {
  var weather = Weather(1)
  _ = pass(edit weather, 22)
  weather.push(-500)
  expect pass(edit weather, 6) == 1 and -28 <= weather.speed < -27
  expect pass(edit weather, 8) == 0 and not weather.is_stormy
}

test "feeding a storm doesn't make it a new one, but turning it round does" {
  var weather = Weather(1)
  _ = pass(edit weather, 1)
  weather.push(10)
  expect pass(edit weather, 3) == 0
  weather.push(-50)
  expect pass(edit weather, 3) == 1
}

test "each storm comes as it was forecast, and most come from the west" {
  var weather = Weather(u32(each(1, 2000))), from_west = 0
  _ = pass(edit weather, 20)
  for _ in 0..100 {
    forecast = weather.forecast
    while not weather.step(1.0 / 60.0) {}
    expect pass(edit weather, 10) == 0 and (weather.speed - forecast).abs() < 0.1
    from_west += Int(weather.speed > 0)
  }

  expect 60 < from_west < 95
}
