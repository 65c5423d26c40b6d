import ../rules/snowpack { Snowpack }
import ./fence { Fence }

test "the fox curls up in a fence's lee, and gets up when the storm is over" {
  speed = F32(each(15, -15))
  wind = Wind(speed, 0, Snowpack(), [Fence { x: 12, foot: 0, height: 1.5, gap: 0.24 }])
  var fox = Fox {}, dice = Dice { seed: 1 }
  for _ in 0..100 { fox.step(edit dice, wind, true, 0.1) }
  expect fox.curled == 1 and 0 < (fox.x - 12) * heading(speed) < 8
  for _ in 0..10 { fox.step(edit dice, wind, false, 0.1) }
  expect fox.curled == 0
}
