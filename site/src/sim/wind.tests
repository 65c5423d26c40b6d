import ./drifts { ridge }

fn fence_at_ten(gap: F32 = 0.24, height: F32 = 2) -> Fence { Fence { x: 10, foot: 0, height, gap } }

fn scour(fence: Fence, x: F32, speed: F32 = 10) -> F32 {
  Wind(speed, 0, Snowpack(), [fence]).scour_at(x)
}

test "a fence shelters its lee, whichever way the wind blows" {
  fence = fence_at_ten()
  expect scour(fence, 15) < 3 and scour(fence, 5) == 10
  expect scour(fence, 5, speed: -10) < 3 and scour(fence, 15, speed: -10) == 10
}

test "wider gaps give a longer and weaker shelter" {
  (solid, open) = (fence_at_ten(gap: 0), fence_at_ten(gap: 0.6))
  expect scour(solid, 11) < 2 and scour(open, 11) > 5
  expect scour(solid, 18) == 10 and scour(open, 18) < 7
}

test "a taller fence shelters more of the field" {
  expect scour(fence_at_ten(height: 1), 20) == 10
  expect scour(fence_at_ten(height: 4), 20) < 3
}

test "the eddy behind a solid fence blows backward" {
  expect Wind(10, 0, Snowpack(), [fence_at_ten(gap: 0)]).velocity_at(vec2(11, 0.5)).x < 0
}

test "a buried fence gives no shelter" {
  var pack = Snowpack()
  for place in 0..200 {
    for _ in 0..300 { pack.add(place) }
  }

  expect Wind(10, 0, pack, [fence_at_ten(height: 1)]).scour_at(10.3) == 10
}

test "slats and gaps take turns from the top down" {
  heights: [F32; 4] = [2.1, 1.9, 1.6, 1.4]
  expect heights.map(y => fence_at_ten().has_slat_at(y)) == [false, true, false, true]
}

test "rounding opens no crack between a solid fence's slats" {
  height = F32(each(2..9)) / 2
  for flakes in 0..=800 {
    fence = Fence { x: 10, foot: meters_deep(flakes), height, gap: 0 }
    for joint in 1..17 {
      for hair in -8..=8 {
        y = fence.top() - F32(joint) * 0.24 + F32(hair) * 0.00000003
        expect fence.has_slat_at(y) == (y >= fence.foot)
      }
    }
  }
}

test "a drift is scoured on its windward slope and shelters its lee, in a wind from either side" {
  (ahead, slope) = (F32(each(1, -1)), each(15, 100))
  pack = ridge(slope)
  wind = Wind(ahead * 10, 0, pack, [])
  expect wind.scour_at(10 - ahead * 4) == 10 and wind.scour_at(10 - ahead) > 15
  expect wind.scour_at(10 + ahead) < 6 and wind.scour_at(10 + ahead * 3) < 3

  // The drifts are drawn from these heights.
  expect wind.columns.map(air => air.surface)
    == pack.columns.map(column => meters_deep(column.depth))
}

test "every fence gives shelter, however many there are" {
  fences = List.filled_by(8, k => Fence { ..fence_at_ten(gap: 0, height: 1), x: F32(1 + k * 3) })
  wind = Wind(10, 0, Snowpack(), fences)
  expect fences.all(fence => wind.scour_at(fence.x + 0.5) < 2)
}

test "a tall, open fence leaves the calm behind a low, solid one, and the calm by the houses" {
  (solid, open) = (fence_at_ten(gap: 0, height: 1), Fence { x: 8, foot: 0, height: 4, gap: 0.6 })
  expect Wind(10, 0, Snowpack(), each([solid, open], [open, solid])).scour_at(10.5) < 2
  expect scour(Fence { ..open, x: 26 }, 31) < 2
}

data Choice { place: u8, foot: u8, height: u8, gap: u8 }
type Choices = List<Choice> where it.size <= 6

fn Choice.fence(self) -> Fence {
  Fence {
    x: 1 + F32(@place) * 0.18,
    foot: F32(@foot) / 64,
    height: 1 + F32(@height % 7) / 2,
    gap: F32(@gap % 6) * 0.12,
  }
}

test "no fence makes the wind faster anywhere, whatever else gives shelter there" (
  choices: Choices,
  is_westerly: Bool,
) {
  var pack = Snowpack()
  for k in 0..400 * 3 { pack.add(150 + k % 3) }

  (speed, fences) = (F32(if is_westerly { 20 } else { -20 }), choices.map(choice => choice.fence()))
  with_all = Wind(speed, 0, pack, fences)
  for left_out in 0..fences.size {
    without = Wind(speed, 0, pack, fences[..left_out] + fences[left_out + 1..])
    for k in 0..48 * 16 {
      at = vec2(F32(k / 16) + 0.55, F32(k % 16) / 2)
      expect with_all.velocity_at(at).x / speed <= without.velocity_at(at).x / speed
    }
  }
}
