// Random numbers that a seed repeats. std's generator works in 64 bits and gives F64s, where the
// flakes want thousands of cheap F32s in each frame.
import shading { mix, random }

pub data Dice { seed: u32 }

// A number that's at least 0 and less than 1.
pub fn Dice.roll(edit self) -> F32 {
  @seed = @seed +% 1
  random(@seed)
}

pub fn Dice.between(edit self, low: F32, high: F32) -> F32 { mix(low, high, @roll()) }

// Rounds up or down by chance, so that the results average out to `amount`.
pub fn Dice.round(edit self, amount: F32) -> Int { (amount + @roll()).to_int_clamped() }
