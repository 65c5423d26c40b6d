import shading { Vec2 }
import ../rules/flake { Flake }

fn pass(edit winter: Winter, seconds: Int) {
  for _ in 0..seconds * 60 { winter.step(1.0 / 60.0) }
}

test "a fence is refused on the road, off the field, beside another, and when none are left" {
  var winter = Winter(1)
  expect winter.set_fence(winter.plan_fence(31, 2, 0.2)) fails Refusal.on_the_road
  expect winter.set_fence(winter.plan_fence(-3, 2, 0.2)) fails Refusal.off_the_field
  for k in 0..winter.fences_left() { winter.set_fence(winter.plan_fence(F32(18 + k), 2, 0.2)) }
  expect winter.set_fence(winter.plan_fence(17.5, 2, 0.2)) fails Refusal.too_close
  expect winter.set_fence(winter.plan_fence(40, 2, 0.2)) fails Refusal.none_left
  expect not winter.pull_up_fence(40)
  expect winter.pull_up_fence(17.8)
  winter.set_fence(winter.plan_fence(40, 2, 0.2))
  expect winter.fences.size == 6  // Five are standing, and one was buried in the autumn.
}

test "a low fence is buried by its own drift, which frees another" {
  set_time_limit(5m)
  var winter = Winter(1)
  expect winter.pull_up_fence(13)
  winter.set_fence(winter.plan_fence(9, 1, 0.12))
  expect winter.fences_left() == 4
  pass(edit winter, 55)
  expect winter.fences_left() == 5
  expect not winter.pull_up_fence(20)
}

test "each storm leaves one more stripe in a fence's drift" {
  set_time_limit(5m)
  var winter = Winter(1)
  pass(edit winter, 50)
  expect winter.snow.pack.columns[140].stripes.map(stripe => Int(stripe.storm))
    == [1, 2, 3, 4, 5, 6]
}

test "a full gale closes an unfenced road" {
  set_time_limit(5m)
  var winter = Winter(1)
  expect winter.pull_up_fence(13)
  for _ in 0..3 {
    winter.push_wind(50)
    pass(edit winter, 6)
  }

  expect winter.is_road_closed()
}

test "a fence is refused on a drift that's over four meters deep" {
  var winter = Winter(1)
  for _ in 0..820 {
    winter.snow.blow_in(Flake { at: Vec2.zero(), velocity: Vec2.zero(), weight: 0 })
    winter.snow.settle(0, 200)
  }

  winter.step(0.01)
  expect winter.refusal_at(20.05) == :too_deep
}
