// The wind that really blows: the timetable's storms and lulls, with the player's drags on top.
// Speeds are in meters a second, and are positive toward the east.
import shading { clamp }
import ./timetable { Timetable, eased, opening_speed, storm_begins_at }
import ./wind { heading }

pub const strongest_gale: F32 = 28
const drag_seconds: F32 = 8

// This is well under `storm_begins_at`, so that a wavering wind counts as one storm.
const storm_ends_at: F32 = 4

// A winter is practice once drags have opposed its storms by more than this, for longer than this.
const calming_speed: F32 = 1
pub const calming_seconds = 10

// `dragged` is the sum of the player's drags, which lasts for `drag_seconds_left`.
pub type Weather {
  pub readonly speed: F32 = opening_speed,
  pub readonly is_stormy: Bool = true,
  pub readonly timetable: Timetable,
  dragged: F32 = 0,
  drag_seconds_left: F32 = 0,
  pub readonly seconds_calmed: F64 = 0,
}
  // A strong wind is never called a lull, nor a light one a storm.
  claim if @is_stormy { @speed.abs() > 4 } else { not (@speed.abs() > 7) }

pub fn Weather.new(seed: u32) -> Weather { Weather { timetable: Timetable(seed) } }

// Returns true if a new storm has begun.
pub fn Weather.step(edit self, seconds: F32) -> Bool {
  claim result == (not old @is_stormy and @speed.abs() > 7)
  claim @is_stormy == (result or (old @is_stormy and @speed.abs() > 4))
  claim identical(@timetable, (old @timetable).after(seconds))

  // Time counts exactly while the drags oppose one of the weather's own storms, from either side.
  claim if (@timetable.spell_speed > 2.6 and @dragged < -1)
      or (@timetable.spell_speed < -2.6 and @dragged > 1) {
    identical(@seconds_calmed, old @seconds_calmed + F64(seconds))
  } else {
    identical(@seconds_calmed, old @seconds_calmed)
  }

  // Practice lasts for the rest of the winter.
  claim if seconds >= 0 and old @is_practice() { @is_practice() }

  @timetable = @timetable.after(seconds)
  @drag_seconds_left -= seconds
  if @drag_seconds_left <= 0 { @dragged = 0 }
  if @is_being_calmed() { @seconds_calmed += seconds }
  @speed = eased(@speed, @goal(), seconds)

  was_stormy = @is_stormy
  @is_stormy = @speed.abs() > (if was_stormy { storm_ends_at } else { storm_begins_at })
  @is_stormy and not was_stormy
}

fn Weather.is_being_calmed(self) -> Bool {
  @timetable.is_in_storm() and @dragged * heading(@timetable.spell_speed) < -calming_speed
}

pub fn Weather.is_practice(self) -> Bool { @seconds_calmed > calming_seconds }

// The speed that the wind is easing toward.
fn Weather.goal(self) -> F32 { limited(@timetable.spell_speed + @dragged) }

fn limited(speed: F32) -> F32 { clamp(speed, -strongest_gale, strongest_gale) }

// Adds to the wind, or calms it if the push is against it.
pub fn Weather.push(edit self, speed: F32) {
  claim identical(@timetable, old @timetable) and identical(@seconds_calmed, old @seconds_calmed)

  // A push that the limit swallows neither adds to the sum nor takes from it.
  wanted = limited(@goal() + speed)
  if wanted != @goal() { @dragged = wanted - @timetable.spell_speed }
  @drag_seconds_left = drag_seconds
}
