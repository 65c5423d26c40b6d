// The storms and lulls that come by themselves. Only time moves them on, since no other module can
// write these fields. Speeds are in meters a second, and are positive toward the east.
import ./dice { Dice }
import ./wind { heading }

pub const opening_speed: F32 = 12
const breeze: F32 = 2.6

// A wind is called a storm once it has risen past this.
pub const storm_begins_at: F32 = 7

// How fast the wind eases toward a new speed, as a share of the difference each second.
const easing_rate: F32 = 0.9

// A spell is a storm or a lull. The one that's under way has `spell_speed`, and lasts for
// `seconds_left`. The timetable has its own dice, so that a fence can't change which storms come.
pub type Timetable {
  pub readonly spell_speed: F32 = 13,
  seconds_left: F32 = 16,
  next_storm_speed: F32 = 16,

  // A storm is rising from the start of its spell until the wind is strong enough to be called one.
  // That goes by the wind that would blow with no drags, so that none can change the forecast.
  is_storm_rising: Bool = false,
  undragged_wind: F32 = opening_speed,
  dice: Dice,
}

pub fn Timetable.new(seed: u32) -> Timetable { Timetable { dice: Dice { seed } } }

pub fn Timetable.is_in_storm(self) -> Bool { @spell_speed.abs() > breeze }

// The speed of the next storm that the report will name, which may be one that's already rising.
pub fn Timetable.forecast(self) -> F32 {
  if @is_storm_rising { @spell_speed } else { @next_storm_speed }
}

pub fn Timetable.after(self, seconds: F32) -> Timetable {
  var later = Timetable { ..self, seconds_left: @seconds_left - seconds }
  if later.seconds_left <= 0 { later.begin_spell() }
  later.undragged_wind = eased(@undragged_wind, later.spell_speed, seconds)
  if later.undragged_wind.abs() > storm_begins_at { later.is_storm_rising = false }
  later
}

pub fn eased(speed: F32, goal: F32, seconds: F32) -> F32 {
  speed + (goal - speed) * seconds * easing_rate
}

// Storms and lulls take turns, and most storms come from the west.
fn Timetable.begin_spell(edit self) {
  if @is_in_storm() {
    (@spell_speed, @seconds_left) = (breeze * heading(@spell_speed), @dice.between(14, 18))
  } else {
    (@spell_speed, @seconds_left) = (@next_storm_speed, @dice.between(16, 24))
    @next_storm_speed = @dice.between(12, 19) * (if @dice.roll() < 0.22 { -1 } else { 1 })
    @is_storm_rising = true
  }
}
