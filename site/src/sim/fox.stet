// A fox, which roams the west field in a lull, and sleeps through a storm in the best shelter.
import shading { saturate }
import ./dice { Dice }
import ./wind { Wind, heading }

// It keeps between these, well away from the road.
const range_west = 2
const range_east = 25

// `facing` is 1 for east and -1 for west. `curled` runs from 0 on its feet to 1 asleep.
pub data Fox { x: F32 = 21, facing: F32 = -1, curled: F32 = 0, goal: F32 = 21, patience: F32 = 0 }

pub fn Fox.step(edit self, edit dice: Dice, wind: Wind, is_stormy: Bool, seconds: F32) {
  @patience -= seconds
  if @patience <= 0 {
    @goal = if is_stormy {
      best_shelter(wind)
    } else {
      dice.between(F32(range_west), F32(range_east))
    }

    @patience = 6
  }

  has_arrived = (@goal - @x).abs() < 0.3
  @curled = saturate(@curled + (if has_arrived and is_stormy { seconds } else { -seconds }) * 2)
  if has_arrived or @curled > 0 { return }
  @facing = heading(@goal - @x)
  @x += @facing * (if is_stormy { 2.8 } else { 1.7 }) * seconds
}

// It asks for calm a little way upwind too, so that it lies behind a fence and not against it.
fn best_shelter(wind: Wind) -> F32 {
  var best = F32(range_west), least: F32 = 1000
  for meter in range_west..=range_east {
    scour = wind.scour_at(F32(meter)) + wind.scour_at(F32(meter) - 2 * heading(wind.speed))
    if scour < least { (best, least) = (F32(meter), scour) }
  }

  best
}
