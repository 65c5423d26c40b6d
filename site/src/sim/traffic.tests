import ./drifts { lay_snow }

// One column of the road is 60 cm deep, and so is one in the field.
fn blocked() -> Snow {
  var snow = Snow()
  lay_snow(edit snow, 300, 120)
  lay_snow(edit snow, 100, 120)
  snow
}

fn run(edit snow: Snow, is_stormy: Bool) -> Traffic {
  var traffic = Traffic(), weather = Weather(1), dice = Dice { seed: 1 }
  for _ in 0..(if is_stormy { 10 } else { 250 }) { _ = weather.step(0.1) }
  for _ in 0..300 { traffic.step(edit snow, edit dice, weather, 0.1) }
  traffic
}

test "trucks pass on an open road" {
  var snow = Snow()
  expect run(edit snow, is_stormy: true).trips == 2
}

test "in a storm, a truck waits at a closed road, and the plough stays at home" {
  var snow = blocked()
  traffic = run(edit snow, is_stormy: true)
  expect traffic.truck == stop_line and traffic.trips == 0 and snow.pack.lying == 240
}

test "in a lull, the plough throws the road's snow into the air, and leaves the field's" {
  var snow = blocked()
  traffic = run(edit snow, is_stormy: false)
  expect (snow.pack.depth(300), snow.pack.depth(100), snow.airborne.size) == (0, 120, 120)
  expect traffic.trips > 0 and traffic.plough_position() is none
}

// An even depth on the road, its verges and a little of each field.
fn blanketed(flakes: Int) -> Snow {
  var snow = Snow()
  for place in 260..360 { lay_snow(edit snow, place, flakes) }
  snow
}

test "the plough leaves the verges as slopes, and throws their snow downwind" {
  downwind = F32(each(1, -1))
  var snow = blanketed(200), dice = Dice { seed: 1 }
  while not clear(edit snow, edit dice, downwind, 0.1) {}
  expect [267, 268, 289, 290, 329, 330, 351, 352].map(place => snow.pack.depth(place))
    == [200, 176, 8, 0, 0, 8, 176, 200]
  expect snow.airborne.all(flake => flake.velocity.x * downwind > 0 and flake.velocity.y > 0)
}

test "on a road that's deeper than its chute, the plough still throws snow into the air" {
  var snow = blanketed(800), dice = Dice { seed: 1 }
  _ = clear(edit snow, edit dice, F32(each(1, -1)), 1.0 / 60.0)
  expect snow.airborne.size == 30
  expect not snow.airborne.any(flake => flake.has_landed_on(snow.pack))
}
