fn pass(edit winter: Winter, seconds: Int) {
  for _ in 0..seconds * 30 { winter.step(1.0 / 30.0) }
}

test "a fence is refused on the road, off the field, beside another, and when none are left" {
  var winter = Winter(1)
  expect winter.set_fence(winter.plan_fence(31, 2, 0.2)) fails Refusal.on_the_road
  expect winter.set_fence(winter.plan_fence(-3, 2, 0.2)) fails Refusal.off_the_field
  for k in 0..winter.fences_left() { winter.set_fence(winter.plan_fence(F32(18 + k), 2, 0.2)) }
  expect winter.set_fence(winter.plan_fence(17.5, 2, 0.2)) fails Refusal.too_close
  expect winter.set_fence(winter.plan_fence(40, 2, 0.2)) fails Refusal.none_left
  expect not winter.pull_up_fence(40)
  expect winter.pull_up_fence(17.8)
  winter.set_fence(winter.plan_fence(40, 2, 0.2))
  expect winter.fences.size == 5
}
