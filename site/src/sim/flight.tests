const tall_fence = Fence { x: 8, foot: 0, height: 3, gap: 0.24 }

fn blow(edit snow: Snow, speed: F32, seconds: Int, fences: [Fence] = []) {
  var dice = Dice { seed: 1 }
  for tick in 0..seconds * 30 {
    step(edit snow, edit dice, Wind(speed, F32(tick) / 30, snow.pack, fences), fences, 1.0 / 30.0)
  }
}

fn lying_between(snow: Snow, from: Place, to: Place) -> Int {
  snow.pack.columns[from..to].sum(column => column.depth)
}

// An even 20 flakes everywhere, on which `age` storms have begun.
fn blanket(age: Int) -> Snow {
  var snow = Snow()
  for k in 0..20 * column_count {
    snow.blow_in(Flake { at: Vec2.zero(), velocity: Vec2.zero(), weight: 0 })
    snow.settle(0, k % column_count)
  }

  for _ in 0..age { snow.begin_storm() }
  snow
}

test "a fence drops snow in its field that would have reached the road" {
  var fenced = Snow(), open = Snow()
  blow(edit fenced, 15, 12, fences: [tall_fence])
  blow(edit open, 15, 12)
  expect lying_between(fenced, 40, 200) > 3000 and lying_between(open, 40, 200) < 100
  expect lying_between(fenced, 290, 330) * 3 < lying_between(open, 290, 330)
}

test "a wind that strips powder leaves old snow where it lies" {
  var fresh = blanket(0), hardened = blanket(5)
  blow(edit fresh, 15, 4)
  blow(edit hardened, 15, 4)
  expect lying_between(fresh, 50, 150) < 1000
  expect lying_between(hardened, 50, 150) >= 2000
}

test "a slat stops a flake, and a gap lets it through" {
  (y, gets_through) = each((2.9, false), (2.6, true), (3.2, true))
  flake = Flake { at: vec2(7.95, F32(y)), velocity: vec2(10, 0), weight: 1 }
  moved = fly(flake, Wind(10, 0, Snowpack(), []), [tall_fence], 1.0 / 60.0)
  expect (moved.at.x > 8) == gets_through
}

test "when the wind dies, every flake comes down or leaves" {
  var snow = Snow()
  blow(edit snow, -25, 2)
  expect snow.airborne.size > 1000
  blow(edit snow, 0, 20)
  expect snow.airborne.is_empty()
}
