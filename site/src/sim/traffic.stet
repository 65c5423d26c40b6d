// The trucks that use the road, and the plough that clears it once a storm has closed it. A
// vehicle's position is its height in the picture, and it crosses the drifts at 0.
import shading { Vec2, vec2 }
import ../rules/flake { Flake, meters_deep, place_at }
import ../rules/road
import ../rules/snow { Snow }
import ../rules/snowpack { column_count }
import ./dice { Dice }
import ./weather { Weather }
import ./wind { heading }

pub const hilltop: F32 = 7
pub const out_of_sight: F32 = -17
pub const stop_line: F32 = 0.6

const chute = vec2(32, 3)
const flakes_a_second: F32 = 1800
const trips_a_slat = 3

// The plough goes round again if snow slides back as fast as it's thrown.
const longest_shift: F32 = 12

pub type Plough = parked | coming(y: F32) | clearing(seconds_left: F32) | leaving(y: F32)

// `trips` is how many trucks have got through.
pub type Traffic {
  pub readonly truck: F32 = 3,
  pub readonly trips: Size = 0,
  plough: Plough = :parked,
}

pub fn Traffic.new() -> Traffic { Traffic {} }

pub fn Traffic.slats_delivered(self) -> Size { @trips / trips_a_slat }

pub fn Traffic.plough_position(self) -> F32? {
  match @plough {
    :parked => none
    :coming(y) | :leaving(y) => y
    :clearing(_) => stop_line
  }
}

pub fn Traffic.step(edit self, edit snow: Snow, edit dice: Dice, weather: Weather, seconds: F32) {
  spec was_closed = road.is_closed(old snow.pack)

  // No truck passes the stop line while the road is closed.
  claim if was_closed and old @truck >= stop_line {
    not (@truck < stop_line) and @trips == old @trips
  }

  // The plough sets out exactly when the road is closed in a lull, and only digs once it's there.
  claim if old @plough is :parked {
    (@plough is not :parked) == (was_closed and not weather.is_stormy)
  }

  claim old @plough is :clearing(_) or identical(snow, old snow)
  claim is_only_ploughed(snow, old snow)

  is_closed = road.is_closed(snow.pack)
  @truck = next_position(@truck, is_closed, seconds)
  if @truck < out_of_sight { (@truck, @trips) = (hilltop, @trips + 1) }

  @plough = match @plough {
    :parked => if is_closed and not weather.is_stormy { :coming(hilltop) } else { :parked }
    :coming(y) => if y > stop_line {
      :coming(drive(y, seconds * 2.5))
    } else {
      :clearing(longest_shift)
    }
    :clearing(left) => {
      is_clear = clear(edit snow, edit dice, heading(weather.speed), seconds)
      if is_clear or left <= 0 { :leaving(stop_line) } else { :clearing(left - seconds) }
    }
    :leaving(y) => if y > out_of_sight { :leaving(drive(y, seconds)) } else { :parked }
  }
}

// A vehicle seems to go faster as it comes nearer.
fn drive(y: F32, seconds: F32) -> F32 { y - (0.2 + (9 - y).powi(2) * 0.016) * seconds }

fn next_position(truck: F32, is_closed: Bool, seconds: F32) -> F32 {
  ahead = drive(truck, seconds)
  if is_closed and truck >= stop_line { max(ahead, stop_line) } else { ahead }
}

// The fields are untouched, and the road is nowhere deeper.
spec fn is_only_ploughed(snow: Snow, earlier: Snow) -> Bool {
  snow.pack.storm == earlier.pack.storm and every place in 0..column_count {
    if road.is_ploughed(place) {
      snow.pack.depth(place) <= earlier.pack.depth(place)
    } else {
      identical(snow.pack.columns[place], earlier.pack.columns[place])
    }
  }
}

// Throws snow downwind, from wherever there's most to move. Returns true once there's none.
fn clear(edit snow: Snow, edit dice: Dice, downwind: F32, seconds: F32) -> Bool {
  claim is_only_ploughed(snow, old snow)
  claim if result {
    every place in road.start..road.end { snow.pack.depth(place) == 0 }
  }

  for _ in 0..dice.round(flakes_a_second * seconds) {
    var worst = road.start
    for place in road.start - road.verge..road.end + road.verge {
      if excess(snow, place) > excess(snow, worst) { worst = place }
    }

    if excess(snow, worst) <= 0 { return true }
    velocity = vec2(downwind * dice.between(22, 36), dice.between(16, 22))
    at = above_snow(chute + velocity * (dice.roll() * seconds), snow)
    snow.plough(worst, Flake { at, velocity, weight: dice.between(0.85, 1) })
  }

  false
}

// A flake that set out inside a drift would count as landing, and strike it from within.
fn above_snow(at: Vec2, snow: Snow) -> Vec2 {
  vec2(at.x, max(at.y, meters_deep(snow.pack.depth(place_at(at.x))) + 0.1))
}

// The road is cleared to the ground, and its verges are left as slopes.
fn excess(snow: Snow, place: Int) -> Int {
  snow.pack.depth(place) - 8 * max(max(road.start - place, place - road.end + 1), 0)
}
