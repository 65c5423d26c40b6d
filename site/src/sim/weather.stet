// Storms come by themselves, with lulls between them, and the player can raise a gale at any time.
// Speeds are in meters a second, and are positive toward the east.
import shading { clamp }
import ./dice { Dice }
import ./wind { heading }

pub const strongest_gale: F32 = 28
const breeze: F32 = 2.6

// These two are well apart, so that a wavering wind counts as one storm.
const storm_begins_at: F32 = 7
const storm_ends_at: F32 = 4

// The wind eases toward `goal` for `seconds_left`. `forecast` is the goal of the next storm.
// It has its own dice, so that a fence can't change which storms come.
pub type Weather {
  pub readonly speed: F32 = 12,
  pub readonly is_stormy: Bool = true,
  pub readonly forecast: F32 = 16,
  goal: F32 = 13,
  seconds_left: F32 = 16,
  dice: Dice,
}
  // A strong wind is never called a lull, nor a light one a storm.
  claim if @is_stormy { @speed.abs() > 4 } else { not (@speed.abs() > 7) }

pub fn Weather.new(seed: u32) -> Weather { Weather { dice: Dice { seed } } }

// Returns true if a new storm has begun.
pub fn Weather.step(edit self, seconds: F32) -> Bool {
  claim result == (not old @is_stormy and @speed.abs() > 7)
  claim @is_stormy == (result or (old @is_stormy and @speed.abs() > 4))

  @seconds_left -= seconds
  if @seconds_left <= 0 { @turn() }
  @speed += (@goal - @speed) * seconds * 0.9

  was_stormy = @is_stormy
  @is_stormy = @speed.abs() > (if was_stormy { storm_ends_at } else { storm_begins_at })
  @is_stormy and not was_stormy
}

// Most storms come from the west.
fn Weather.turn(edit self) {
  if @goal.abs() > breeze {
    (@goal, @seconds_left) = (breeze * heading(@goal), @dice.between(14, 18))
  } else {
    (@goal, @seconds_left) = (@forecast, @dice.between(16, 24))
    @forecast = @dice.between(12, 19) * (if @dice.roll() < 0.22 { -1 } else { 1 })
  }
}

// Adds to the wind, or calms it if the push is against it.
pub fn Weather.push(edit self, speed: F32) {
  // The weather's own timetable stays as it was.
  claim identical(@goal, old @goal) and identical(@seconds_left, old @seconds_left)
  claim identical(@forecast, old @forecast) and identical(@dice, old @dice)

  @goal = clamp(@goal + speed, -strongest_gale, strongest_gale)
  @seconds_left = 8
}
