import shading { vec2 }

fn flying(x: F32, speed: F32 = 0) -> Flake {
  Flake { at: vec2(x, 0), velocity: vec2(speed, 0), weight: 0.5 }
}

// One flake lies in column 100, and `age` storms have begun since.
fn with_one_lying(age: Int) -> Snow {
  var snow = Snow()
  snow.blow_in(flying(0))
  snow.settle(0, 100)
  for _ in 0..age { snow.begin_storm() }
  snow
}

test "a blow that only equals a flake's hardness leaves it, and one more dislodges it" {
  (age, hardness) = each((0, 30), (1, 90), (2, 260), (5, 700))
  extra = each(0, 1)
  var snow = with_one_lying(age)
  snow.blow_in(flying(10.05, speed: (F32(hardness + extra) + 0.25).sqrt()))
  snow.strike(0, flying(10.05))
  expect (snow.pack.depth(100), snow.airborne.size) == (1 - extra, 1 + extra)
}

test "no blow gets a flake out of bare ground" {
  var snow = with_one_lying(0)
  snow.blow_in(flying(10.15, speed: 90))
  snow.strike(0, flying(10.15))
  expect (snow.pack.lying, snow.airborne.size) == (1, 1)
}

test "a flake is counted out past either edge, and not before" {
  (x, is_out) = each((-0.1, true), (0.1, false), (47.9, false), (48.1, true))
  var snow = Snow()
  snow.blow_in(flying(F32(x)))
  expect snow.count_out(0) == is_out
  expect snow.counted_out == Int(is_out)
}

test "a flake has landed once it's down to the top of the column that's under it" {
  (x, y, has_landed) = each(
    (10.05, 0.006, false),
    (10.05, 0.005, true),
    (10.05, -0.3, true),
    (9.99, 0.004, false),
    (10.11, 0.004, false),
    (10.11, 0.0, true),
  )
  flake = Flake { ..flying(0), at: vec2(F32(x), F32(y)) }
  expect flake.has_landed_on(with_one_lying(0).pack) == has_landed
}

test "a blow is the square of a flake's speed, in any direction and at any weight" {
  weight = F32(each(0, 1))
  for east in -60..=60 {
    for up in -60..=60 {
      flake = Flake { at: vec2(1, 0), velocity: vec2(F32(east), F32(up)), weight }
      expect flake.blow() == east * east + up * up
    }
  }
}

test "each column is under its own ten centimeters of the field" {
  for place in 0..480 {
    expect place_at(F32(place) / 10 + 0.001) == place and place_at(F32(place) / 10 + 0.099) == place
  }
}
