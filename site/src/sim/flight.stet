// How flakes blow in, fly, hop and come to rest. This decides what each one does, and Snow keeps
// the count.
import shading { Vec2, direction, mix, smoothstep, vec2 }
import ../rules/flake { Flake, field_width, meters_deep, middle_of, place_at }
import ../rules/snow { Snow }
import ../rules/snowpack { Place, Snowpack, column_count }
import ./dice { Dice }
import ./fence { Fence }
import ./wind { Wind, heading }

// Snow falls from clouds at this height.
pub const cloud_base: F32 = 24

const gravity: F32 = 9.8

// The wind can keep about this many flakes hopping. Past that, each one that lands stays down,
// which is what stops one kick from leading to ever more.
const full_load: F32 = 9000

// In still air, a flake rolls off a step that's higher than this many flakes.
const steepest_step: F32 = 13

pub fn step(edit snow: Snow, edit dice: Dice, wind: Wind, fences: [Fence], seconds: F32) {
  claim snow.pack.storm == old snow.pack.storm
  claim before fly(_, _, in_the_way, _) { identical(in_the_way, fences) }

  blow_in(edit snow, edit dice, wind, seconds)

  // Going backward, a flake that leaves the air is replaced by one that has already moved.
  for index in reverse 0..snow.airborne.size {
    advance(edit snow, edit dice, wind, fences, seconds, index)
  }
}

fn advance(
  edit snow: Snow,
  edit dice: Dice,
  wind: Wind,
  fences: [Fence],
  seconds: F32,
  index: Size,
) {
  require index < snow.airborne.size
  spec flown = fly(old snow.airborne[index], wind, fences, seconds)
  spec lands = not flown.is_past_edge() and flown.has_landed_on(old snow.pack)

  // A flake strikes once if it lands. Otherwise it leaves the lying snow alone.
  claim Snow.strike.calls.size == Int(lands)
  claim lands or identical(snow.pack, old snow.pack)

  // It's counted out as soon as it passes an edge, and until it lands it goes where it flies.
  claim snow.counted_out == old snow.counted_out + Int(flown.is_past_edge())
  claim lands or flown.is_past_edge() or identical(snow.airborne[index], flown)

  // It strikes as it arrived, what it kicks loose starts there, and no other flake settles for it.
  claim before Snow.strike(struck, striker, kicked) {
    identical(struck.airborne[striker], flown) and identical(kicked.at.x, flown.at.x)
  }

  claim before Snow.settle(_, settled, _) { lands and settled == index }

  flake = fly(snow.airborne[index], wind, fences, seconds)
  snow.steer(index, flake)
  if snow.count_out(index) { return }
  if flake.has_landed_on(snow.pack) { land(edit snow, edit dice, wind, index) }
}

// Any wind brings some snow from the sky, and a strong one brings far more across the tundra.
fn blow_in(edit snow: Snow, edit dice: Dice, wind: Wind, seconds: F32) {
  speed = wind.speed.abs()
  for _ in 0..dice.round(speed * 24 * seconds) { snow.blow_in(from_sky(edit dice, wind)) }
  for _ in 0..dice.round(speed * 36 * smoothstep(8, 12, speed) * seconds) {
    snow.blow_in(from_tundra(edit dice, wind))
  }
}

fn upwind_edge(edit dice: Dice, wind: Wind) -> F32 {
  field_width / 2 - heading(wind.speed) * (field_width / 2 - dice.between(0, 0.3))
}

fn from_tundra(edit dice: Dice, wind: Wind) -> Flake {
  x = upwind_edge(edit dice, wind)
  at = vec2(x, wind.air_at(x).surface + 0.1 + dice.roll().powi(2) * 2.2)
  Flake { at, velocity: wind.velocity_at(at), weight: dice.between(0.3, 1) }
}

// The stronger the wind, the more of the snowfall comes in from the side.
fn from_sky(edit dice: Dice, wind: Wind) -> Flake {
  x = upwind_edge(edit dice, wind)
  at = if dice.roll() * (wind.speed.abs() + 4) < 4 {
    vec2(dice.between(0, field_width), cloud_base)
  } else {
    vec2(x, dice.between(wind.air_at(x).surface, cloud_base))
  }

  Flake { at, velocity: wind.velocity_at(at), weight: dice.between(0, 0.3) }
}

fn fly(flake: Flake, wind: Wind, fences: [Fence], seconds: F32) -> Flake {
  spec unhindered = blown_along(flake, wind, seconds)
  spec from = flake.at
  spec to = unhindered.at
  spec meets_slat = any fence in fences {
    (from.x < fence.x <= to.x or to.x < fence.x <= from.x)
      and fence.has_slat_at(height_at(fence.x, from, to, wind))
  }

  // A slat stops a flake from either side, and nothing else does.
  claim if meets_slat { result.at.x == from.x } else { identical(result, unhindered) }

  // A buried fence stops nothing.
  claim if every fence in fences { wind.air_at(fence.x).surface > fence.top() } {
    identical(result, unhindered)
  }

  moved = blown_along(flake, wind, seconds)
  (west, east) = if moved.at.x < flake.at.x {
    (moved.at.x, flake.at.x)
  } else {
    (flake.at.x, moved.at.x)
  }

  for fence in fences {
    if west < fence.x <= east and fence.has_slat_at(height_at(fence.x, flake.at, moved.at, wind)) {
      return Flake {
        ..flake,
        at: vec2(flake.at.x, moved.at.y),
        velocity: moved.velocity * vec2(-0.2, 1),
      }
    }
  }

  moved
}

fn blown_along(flake: Flake, wind: Wind, seconds: F32) -> Flake {
  // No two flakes weigh the same, so each flutters in its own time.
  flutter = direction(flake.weight * 900 + wind.time * 2) * 0.7
  drag = (wind.velocity_at(flake.at) + flutter - flake.velocity) * mix(6, 2.2, flake.weight)
  velocity = flake.velocity + (drag - vec2(0, gravity)) * seconds
  Flake { ..flake, at: flake.at + velocity * seconds, velocity }
}

// How high a flake is as it passes x. A step can end inside the snow, but a flake doesn't tunnel.
fn height_at(x: F32, from: Vec2, to: Vec2, wind: Wind) -> F32 {
  max(mix(from.y, to.y, (x - from.x) / (to.x - from.x)), wind.air_at(x).surface)
}

// The limit of a kilometer is only there because an F32 can't add a little to a vast depth.
spec fn springs_from(hopped: Flake, landed: Flake, pack: Snowpack) -> Bool {
  identical(hopped.at.x, landed.at.x)
    and (meters_deep(pack.depth(place_at(landed.at.x))) > 1000 or not hopped.has_landed_on(pack))
}

fn land(edit snow: Snow, edit dice: Dice, wind: Wind, index: Size) {
  require index < snow.airborne.size
  proved require snow.airborne[index].has_landed_on(snow.pack)
  spec landed = old snow.airborne[index]

  // Neither the striker nor what it kicks loose sets out inside the snow, or from another place.
  claim before Snow.strike(struck, _, kicked) { springs_from(kicked, landed, struck.pack) }
  claim before Snow.steer(struck, steered, hopped) {
    steered == index and springs_from(hopped, landed, struck.pack)
  }

  flake = snow.airborne[index]
  snow.strike(index, hop(flake, edit dice, snow.pack))
  if dice.roll() < chance_of_settling(wind.scour_at(flake.at.x), snow.airborne.size) {
    snow.settle(index, resting_place(snow.pack, wind, place_at(flake.at.x)))
  } else {
    snow.steer(index, hop(flake, edit dice, snow.pack))
  }
}

fn chance_of_settling(scour: F32, airborne: Size) -> F32 {
  max(0.5 * smoothstep(12, 2, scour), smoothstep(full_load * 0.6, full_load, F32(airborne)))
}

// A flake that springs up from where this one landed. Most hops are low, and a few are high.
fn hop(landed: Flake, edit dice: Dice, pack: Snowpack) -> Flake {
  lift = 1 + landed.velocity.x.abs() * mix(0.25, 1.3, dice.roll().powi(3))
  Flake {
    at: vec2(landed.at.x, meters_deep(pack.depth(place_at(landed.at.x))) + 0.02),
    velocity: vec2(landed.velocity.x * dice.between(0.2, 0.7), lift),
    weight: dice.between(0.3, 1),
  }
}

// A flake rolls down any slope that's too steep, and then lodges in the deepest dimple nearby.
fn resting_place(pack: Snowpack, wind: Wind, landed: Place) -> Place {
  claim terminates

  var place = landed
  while rolls_to(pack, wind, place) is some(lower) {
    decreases pack.depth(place)

    place = lower
  }

  stopped = place
  for nearby in max(stopped - 3, 0)..min(stopped + 4, column_count) {
    if dimple(pack, nearby) > dimple(pack, place) { place = nearby }
  }

  place
}

// The wind helps a flake along, which draws a drift out into a long tail.
fn rolls_to(pack: Snowpack, wind: Wind, place: Place) -> Place? {
  claim if result is some(lower) { pack.depth(lower) < pack.depth(place) }

  ahead = if wind.speed >= 0 { 1 } else { -1 }
  (downwind, upwind) = (beside(place, ahead), beside(place, -ahead))
  help = 1 + wind.scour_at(middle_of(place)) * 0.6
  if F32(pack.depth(place) - pack.depth(downwind)) > max(steepest_step / help, 3) {
    return downwind
  }

  if F32(pack.depth(place) - pack.depth(upwind)) > steepest_step { return upwind }
  none
}

// How far a column lies below its neighbors.
fn dimple(pack: Snowpack, place: Place) -> Int {
  [-3, -1, 1, 3].sum(offset => pack.depth(beside(place, offset)) - pack.depth(place))
}

fn beside(place: Place, offset: Int) -> Place { (place + offset).clamp(0, column_count - 1) }
