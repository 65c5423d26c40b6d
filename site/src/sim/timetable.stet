// The storms and lulls that come by themselves. Only time moves them on, since no other module can
// write these fields. Speeds are in meters a second, and are positive toward the east.
import ./dice { Dice }
import ./wind { heading }

pub const opening_speed: F32 = 12
const breeze: F32 = 2.6

// These two are well apart, so that a wavering wind counts as one storm.
pub const storm_begins_at: F32 = 7
pub const storm_ends_at: F32 = 4

// Left alone, the wind has `speed`, and eases toward `goal` for `seconds_left`. `forecast` is the
// goal of the next storm to begin, and only moves on to `next_goal` once the wind has risen.
// It has its own dice, so that a fence can't change which storms come.
pub type Timetable {
  pub readonly goal: F32 = 13,
  pub readonly forecast: F32 = 16,
  speed: F32 = opening_speed,
  next_goal: F32 = 16,
  seconds_left: F32 = 16,
  dice: Dice,
}

pub fn Timetable.new(seed: u32) -> Timetable { Timetable { dice: Dice { seed } } }

pub fn Timetable.is_in_storm(self) -> Bool { @goal.abs() > breeze }

pub fn Timetable.after(self, seconds: F32) -> Timetable {
  var later = Timetable { ..self, seconds_left: @seconds_left - seconds }
  if later.seconds_left <= 0 { later.turn() }
  later.speed = eased(@speed, later.goal, seconds)
  if later.speed.abs() > storm_begins_at { later.forecast = later.next_goal }
  later
}

pub fn eased(speed: F32, goal: F32, seconds: F32) -> F32 { speed + (goal - speed) * seconds * 0.9 }

// Most storms come from the west.
fn Timetable.turn(edit self) {
  if @is_in_storm() {
    (@goal, @seconds_left) = (breeze * heading(@goal), @dice.between(14, 18))
  } else {
    (@goal, @seconds_left) = (@next_goal, @dice.between(16, 24))
    @next_goal = @dice.between(12, 19) * (if @dice.roll() < 0.22 { -1 } else { 1 })
  }
}
