// The storms and lulls that come by themselves. Only time moves them on, since no other module can
// write these fields. Speeds are in meters a second, and are positive toward the east.
import ./dice { Dice }
import ./wind { heading }

const breeze: F32 = 2.6

// Left alone, the wind eases toward `goal` for `seconds_left`. `forecast` is the next storm's goal.
// It has its own dice, so that a fence can't change which storms come.
pub type Timetable {
  pub readonly goal: F32 = 13,
  pub readonly forecast: F32 = 16,
  seconds_left: F32 = 16,
  dice: Dice,
}

pub fn Timetable.new(seed: u32) -> Timetable { Timetable { dice: Dice { seed } } }

pub fn Timetable.is_in_storm(self) -> Bool { @goal.abs() > breeze }

pub fn Timetable.after(self, seconds: F32) -> Timetable {
  var later = Timetable { ..self, seconds_left: @seconds_left - seconds }
  if later.seconds_left <= 0 { later.turn() }
  later
}

// Most storms come from the west.
fn Timetable.turn(edit self) {
  if @is_in_storm() {
    (@goal, @seconds_left) = (breeze * heading(@goal), @dice.between(14, 18))
  } else {
    (@goal, @seconds_left) = (@forecast, @dice.between(16, 24))
    @forecast = @dice.between(12, 19) * (if @dice.roll() < 0.22 { -1 } else { 1 })
  }
}
