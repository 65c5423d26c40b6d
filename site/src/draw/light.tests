test "the sun stays low, never quite sets, and comes round again" {
  sun_at = Light(F32(each(0..16) * 10), 0, 0, 1).sun_at
  expect horizon - 0.5 < sun_at.y < horizon + 8
  expect (Light(160, 0, 0, 1).sun_at - Light(0, 0, 0, 1).sun_at).length() < 0.01
}
