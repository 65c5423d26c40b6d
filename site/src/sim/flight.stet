// How flakes blow in, fly, hop and come to rest. This decides what each one does, and Snow keeps
// the count.
import shading { Vec2, mix, smoothstep, vec2 }
import ../rules/flake { Flake, field_width, place_at }
import ../rules/snow { Snow }
import ../rules/snowpack { Place, Snowpack, column_count }
import ./dice { Dice }
import ./fence { Fence }
import ./wind { Wind, heading }

// Snow falls from clouds at this height.
pub const cloud_base: F32 = 24

const gravity: F32 = 9.8

// The wind can keep about this many flakes hopping. Past that, each one that lands stays down,
// which is what stops one kick from leading to ever more.
const full_load: F32 = 9000

// A flake rolls off a step that's higher than this many flakes.
const steepest_step = 13

pub fn step(edit snow: Snow, edit dice: Dice, wind: Wind, fences: [Fence], seconds: F32) {
  arrivals = (wind.speed.abs() - 2) * 62 * seconds + dice.roll()
  for _ in 0..arrivals.to_int_clamped() { snow.blow_in(arrival(edit dice, wind)) }

  // Going backward, a flake that leaves the air is replaced by one that has already moved.
  for index in reverse 0..snow.airborne.size {
    flake = fly(snow.airborne[index], wind, fences, seconds)
    snow.steer(index, flake)
    if snow.count_out(index) { continue }
    if flake.at.y <= wind.air_at(flake.at.x).surface { land(edit snow, edit dice, wind, index) }
  }
}

// Most snow comes skimming in from the tundra, and the rest falls from the sky.
fn arrival(edit dice: Dice, wind: Wind) -> Flake {
  edge = field_width / 2 - heading(wind.speed) * (field_width / 2 - dice.between(0, 0.3))
  (source, ground) = (dice.roll(), wind.air_at(edge).surface)
  if source < 0.72 {
    at = vec2(edge, ground + 0.1 + dice.roll().powi(2) * 2.2)
    return Flake { at, velocity: wind.velocity_at(at), weight: dice.between(0.3, 1) }
  }

  at = if source < 0.94 {
    vec2(edge, dice.between(ground, cloud_base))
  } else {
    vec2(dice.between(0, field_width), cloud_base)
  }

  Flake { at, velocity: wind.velocity_at(at), weight: dice.between(0, 0.3) }
}

fn fly(flake: Flake, wind: Wind, fences: [Fence], seconds: F32) -> Flake {
  drag = (wind.velocity_at(flake.at) - flake.velocity) * mix(6, 2.2, flake.weight)
  velocity = flake.velocity + (drag - vec2(0, gravity)) * seconds
  at = flake.at + velocity * seconds
  if fences.any(fence => (flake.at.x < fence.x) != (at.x < fence.x) and fence.has_slat_at(at.y)) {
    return Flake { ..flake, at: vec2(flake.at.x, at.y), velocity: velocity * vec2(-0.2, 1) }
  }

  Flake { ..flake, at, velocity }
}

fn land(edit snow: Snow, edit dice: Dice, wind: Wind, index: Size) {
  flake = snow.airborne[index]
  snow.strike(index, hop(flake, edit dice, wind))
  if dice.roll() < chance_of_settling(wind.scour_at(flake.at.x), snow.airborne.size) {
    snow.settle(index, resting_place(snow.pack, place_at(flake.at.x)))
  } else {
    snow.steer(index, hop(flake, edit dice, wind))
  }
}

fn chance_of_settling(scour: F32, airborne: Size) -> F32 {
  max(smoothstep(11, 2, scour), smoothstep(full_load * 0.6, full_load, F32(airborne)))
}

// A flake that springs up from where this one landed. Most hops are low, and a few are high.
fn hop(landed: Flake, edit dice: Dice, wind: Wind) -> Flake {
  lift = 0.6 + landed.velocity.length() * mix(0.15, 0.85, dice.roll().powi(3))
  Flake {
    at: vec2(landed.at.x, wind.air_at(landed.at.x).surface + 0.02),
    velocity: vec2(landed.velocity.x * dice.between(0.2, 0.7), lift),
    weight: dice.between(0.3, 1),
  }
}

// A flake lodges in the deepest dimple nearby, and then rolls down any slope that's too steep.
fn resting_place(pack: Snowpack, landed: Place) -> Place {
  var place = landed
  for nearby in max(landed - 3, 0)..min(landed + 4, column_count) {
    if dimple(pack, nearby) > dimple(pack, place) { place = nearby }
  }

  loop {
    (west, east) = (beside(place, -1), beside(place, 1))
    lower = if pack.depth(west) < pack.depth(east) { west } else { east }
    if pack.depth(place) - pack.depth(lower) <= steepest_step { return place }
    place = lower
  }
}

// How far a column lies below its neighbors.
fn dimple(pack: Snowpack, place: Place) -> Int {
  [-3, -1, 1, 3].sum(offset => pack.depth(beside(place, offset)) - pack.depth(place))
}

fn beside(place: Place, offset: Int) -> Place { (place + offset).clamp(0, column_count - 1) }
