// What lies behind the field: a fjord, its mountains, and the hill that the village stands on. They
// are darker than the snow, so that flakes and drifts show up against them.
import shading { Rgb, Vec2, abs, exp, fract, gray, noise, rgb, saturate, smoothstep, vec2 }
import ./ground { Profile }
import ./light { Light, horizon }
import ./shapes { rough }
import ./sky

const rock = rgb(0.07, 0.07, 0.1)

pub fn color_at(at: Vec2, profile: Profile, light: Light) -> Rgb {
  land = light.coverage(at.y - land_edge(at.x))
  if land == 1 { return land_color(at, profile, light) }
  beyond = if at.y < horizon { fjord(at, light) } else { skyline(at, light) }
  far = with_iceberg(
    with_iceberg(beyond, at, vec2(15.5, 6.2), 1.1, light),
    at,
    vec2(5, 5.2),
    2,
    light,
  )
  if land == 0 { far } else { far.mix(land_color(at, profile, light), land) }
}

// The shore, which rises in the east to become the hill's outline.
fn land_edge(x: F32) -> F32 {
  0.45 + smoothstep(14, 37, x) * 6.6 + smoothstep(35, 50, x) * 1.2 + rough(vec2(x * 0.35, 0)) * 0.5
}

fn land_color(at: Vec2, profile: Profile, light: Light) -> Rgb {
  exposure = ground.tundra_exposure(at, profile, light)
  if at.y <= 0 { return light.on_snow(exposure) }

  // The hill has its back to the sun, so only its brow is lit.
  (hill, inland) = (smoothstep(0, 1.4, at.y), max(land_edge(at.x) - at.y, 0))
  folds = rough(vec2(at.x * 0.3, at.y * 1.1 - at.x * 0.12))
  crags = rough(vec2(at.x * 1.1, at.y * 3.4)) * 0.6 + folds * 0.4 + exp(-inland * 1.5) * 0.12
  surface = gray(0.9 - hill * 0.3).mix(rock, smoothstep(0.68, 0.71, crags) * saturate(at.y * 3 - 3))
  brow = exp(-inland * 1.4) * 0.6 + smoothstep(0.4, 0.8, folds) * 0.25
  light.hazed(light.on(surface, exposure * (1 - hill) + brow * hill), at.y * 0.06)
}

fn skyline(at: Vec2, light: Light) -> Rgb {
  behind = sky.color_at(at, light)
  if at.y > horizon + 9 { return behind }
  with_range(with_range(behind, at, 1, light), at, 0.45, light)
}

// The ranges part in the middle, where the midnight sun passes.
fn with_range(behind: Rgb, at: Vec2, distance: F32, light: Light) -> Rgb {
  (along, height) = (at.x * 0.17 + distance * 23, at.y - horizon)
  flank = smoothstep(9 - distance * 6, 25 - distance * 4, abs(at.x - 20))
  summit = flank * (1.6 + ridges(along) * 4.6 + rough(vec2(at.x * 1.2, distance)) * 0.7) - 0.1
  coverage = light.coverage(height - summit)
  if coverage == 0 { return behind }

  // Each spur wanders down from its peak, with one side in the sun and the other in shade.
  spur = along + (rough(at * 0.7) - 0.5) * (summit - height) * 0.16
  tilt = (ridges(spur + 0.03) - ridges(spur - 0.03)) * (at.x - light.sun_at.x)
  cliffs = smoothstep(0.52, 0.64, rough(vec2(spur * 11, at.y * 1.1)))
  lit = light.on(
    rgb(0.5, 0.6, 0.8).mix(rgb(0.1, 0.17, 0.36), cliffs * 0.7),
    smoothstep(0, 0.3, tilt) * 1.7 * saturate(height * 0.3),
  )
  foot_mist = exp(-height * 0.9) * 0.22 * (1 - light.storm)
  behind.mix(light.hazed(lit, distance * 0.6 + 0.5).mix(light.colors.low_sky, foot_mist), coverage)
}

// Sharp peaks, from 0 to 1.
fn ridges(x: F32) -> F32 {
  abs(fract(x * 0.62) - 0.5) * 1.15
    + abs(fract(x * 1.57 + 0.3) - 0.5) * 0.55
    + noise(vec2(x, 4)) * 0.15
}

fn fjord(at: Vec2, light: Light) -> Rgb {
  nearness = horizon + 0.9 - at.y
  on_water = vec2((at.x - 20) * 1.1, 46) / nearness
  waves = noise(on_water * vec2(7, 9) - vec2(light.wind_run * 0.12, light.time * 0.7))
  path = exp(-((at.x - light.sun_at.x) / (0.3 + nearness * 0.45)).powi(2)) * (1 - light.storm * 0.8)
  deep = light.colors.high_sky * rgb(0.3, 0.55, 0.35) + light.colors.mid_sky * (0.05 + waves * 0.09)
  water = deep.mix(light.colors.low_sky, exp(-nearness * 1.1))
    + (light.colors.sun + rgb(0.3, 0.08, 0)) * (path * (0.08 + smoothstep(0.55, 0.9, waves) * 0.8))

  // The floes crowd together far out, and leave open water by the shore.
  floes = rough(on_water * vec2(1, 1.3) - vec2(light.wind_run * 0.002, 0)) - nearness * 0.025
  ice = light.on(gray(0.6), smoothstep(0.585, 0.62, floes) * 0.4)
  light.hazed(water.mix(ice, smoothstep(0.58, 0.59, floes)), at.y * at.y * 0.018)
}

fn with_iceberg(behind: Rgb, at: Vec2, base: Vec2, size: F32, light: Light) -> Rgb {
  on_berg = (at - base) / size
  if abs(on_berg.x) > 1 or abs(on_berg.y) > 1 { return behind }
  top = min(0.15 + ridges(on_berg.x * 1.3 + size * 2) * 0.8, (1 - abs(on_berg.x)) * 2.6)
  facet = smoothstep(0.45, 0.55, noise(vec2(on_berg.x * 4 + on_berg.y * 1.5, size)))
  color = light.hazed(light.on(rgb(0.5, 0.85, 0.9), facet * 0.35 + abs(on_berg.y) * 0.3), 0.7)
  reflected = if on_berg.y < 0 { 0.22 * saturate(1 + on_berg.y * 1.6) } else { 1 }
  behind.mix(color, light.coverage((abs(on_berg.y) - top) * size) * reflected)
}
