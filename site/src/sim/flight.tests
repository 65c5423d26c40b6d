import ./drifts { lay_snow, ridge }

const tall_fence = Fence { x: 8, foot: 0, height: 3, gap: 0.24 }

fn blow(edit snow: Snow, speed: F32, seconds: Int, fences: [Fence] = []) {
  var dice = Dice { seed: 1 }
  for tick in 0..seconds * 30 {
    step(edit snow, edit dice, Wind(speed, F32(tick) / 30, snow.pack, fences), fences, 1.0 / 30.0)
  }
}

fn lying_between(snow: Snow, from: Place, to: Place) -> Int {
  snow.pack.columns[from..to].sum(column => column.depth)
}

// An even 20 flakes everywhere, on which `age` storms have begun.
fn blanket(age: Int) -> Snow {
  var snow = Snow()
  for place in 0..column_count { lay_snow(edit snow, place, 20) }
  for _ in 0..age { snow.begin_storm() }
  snow
}

test "a fence drops snow in its field that would have reached the road" {
  var fenced = Snow(), open = Snow()
  blow(edit fenced, 15, 12, fences: [tall_fence])
  blow(edit open, 15, 12)
  expect lying_between(fenced, 40, 200) > 3000 and lying_between(open, 40, 200) < 100
  expect lying_between(fenced, 290, 330) * 3 < lying_between(open, 290, 330)
}

test "a wind that strips powder leaves old snow where it lies" {
  var fresh = blanket(0), hardened = blanket(5)
  blow(edit fresh, 15, 4)
  blow(edit hardened, 15, 4)
  expect lying_between(fresh, 50, 150) < 1000
  expect lying_between(hardened, 50, 150) >= 2000
}

test "when the wind dies, every flake comes down or leaves" {
  var snow = Snow()
  blow(edit snow, -25, 2)
  expect snow.airborne.size > 1000
  blow(edit snow, 0, 20)
  expect snow.airborne.is_empty()
}

test "flakes that are still in the air disturb no powder, in a gale from either side" {
  speed = F32(each(28, -28))
  var snow = blanket(0), dice = Dice { seed: 1 }
  for k in 0..2000 {
    at = vec2(dice.between(2, 46), 0.2 + F32(k) * 0.015)
    snow.blow_in(Flake { at, velocity: vec2(speed, 0), weight: dice.roll() })
  }

  (start, wind) = (snow, Wind(speed, 0, snow.pack, []))
  step(edit snow, edit dice, wind, [], 1.0 / 60.0)
  expect snow.pack == start.pack
  expect snow.airborne[..2000] == start.airborne.map(flake => fly(flake, wind, [], 1.0 / 60.0))
}

test "a flake doesn't land on snow that another has just knocked away" {
  var snow = blanket(0), dice = Dice { seed: 1 }

  // Both are 1 mm into the top flake, which is 5 mm deep.
  for _ in 0..2 {
    snow.blow_in(Flake { at: vec2(10.05, 0.099), velocity: vec2(9, 0), weight: 1 })
  }

  step(edit snow, edit dice, Wind(20, 0, snow.pack, []), [], 0.0001)
  expect snow.pack.depth(100) == 19
}

test "a flake hops from the top of snow that has only just settled" {
  var snow = blanket(0), dice = Dice { seed: 1 }
  snow.blow_in(Flake { at: vec2(10.05, 0.099), velocity: vec2(9, 0), weight: 1 })

  // The wind was worked out before the blanket was there.
  advance(edit snow, edit dice, Wind(20, 0, Snowpack(), []), [], 0.0001, 0)
  expect snow.airborne.map(flake => flake.has_landed_on(snow.pack)) == [false, false]
}

// Whether a flake gets past the fence in a step, when it starts `away` meters upwind at height y.
fn gets_past(fence: Fence, away: F32, y: F32, velocity: Vec2, pack: Snowpack) -> Bool {
  flake = Flake { at: vec2(fence.x - away * heading(velocity.x), y), velocity, weight: 1 }
  others = [Fence { ..fence, x: 3 }, fence, Fence { ..fence, x: 13 }]
  moved = fly(flake, Wind(velocity.x, 0, pack, []), others, 1.0 / 60.0)
  is_past = (moved.at.x - fence.x) * velocity.x > 0
  expect (moved.velocity.x * velocity.x > 0) == is_past
  is_past
}

const solid_fence = Fence { x: 8, foot: 0, height: 2, gap: 0 }

test "a steep flake is judged where it meets the fence, and not where its step ends" {
  speed = F32(each(24, -24))
  (y, rise, gets_through) = each((1.8, 20, false), (2.2, -20, true))
  expect gets_past(solid_fence, 0.05, F32(y), vec2(speed, F32(rise)), Snowpack()) == gets_through
}

test "a flake can't dive under a solid fence" {
  velocity = vec2(F32(each(24, -24)), -6)
  expect not gets_past(solid_fence, F32(each(0.02, 0.3)), 0.02, velocity, Snowpack())
}

test "a slat turns a flake back from either side, and a gap lets it through" {
  (y, gets_through) = each((0.5, false), (0.75, true), (2.9, false), (2.6, true), (3.2, true))
  velocity = vec2(F32(each(6, -6, 10, 36, -36)), 0)
  expect gets_past(tall_fence, 0.05, F32(y), velocity, Snowpack()) == gets_through
}

test "a flake skims over a fence that's buried, and under one that a gale has undermined" {
  velocity = vec2(F32(each(24, -24)), -6)
  expect gets_past(Fence { ..solid_fence, height: 0.09 }, 0.3, 0.12, velocity, blanket(0).pack)
  expect gets_past(Fence { ..solid_fence, foot: 0.5 }, 0.05, 0.3, velocity, Snowpack())
}

test "a flake hops up and onward from where it landed, in a wind from either side" (seed: u32) {
  speed = F32(each(12, -12))
  var dice = Dice { seed }
  landed = Flake { at: vec2(10, -0.05), velocity: vec2(speed, -2), weight: 1 }
  hopped = hop(landed, edit dice, Snowpack())
  expect hopped.at.x == 10 and 0 < hopped.at.y < 0.05
  expect 0 < hopped.velocity.x / speed < 1 and hopped.velocity.y > 0
}

test "a flake rolls down a gentle slope only with the wind, and down a steep one against it too" {
  ahead = each(1, -1)
  (slope, from, to) = each((0, 10, 10), (6, 10, 20), (6, -10, -10), (20, -10, -20))
  pack = ridge(slope)
  wind = Wind(F32(ahead) * 20, 0, pack, [])
  expect resting_place(pack, wind, 100 + ahead * from) == 100 + ahead * to
}

test "even in the strongest gale, a flake that lands stays down once the air is full" {
  expect chance_of_settling(28, 1000) == 0 and chance_of_settling(28, 9000) == 1
}
