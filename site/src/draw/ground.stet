// The snow as it's drawn: the flat tundra, and the drifts that stand on it along the line y = 0.
import gpu
import shading { Rgba, Vec2, exp, fract, mix, noise, saturate, sin, smoothstep, transparent, vec2 }
import ../rules/flake { column_width, place_at }
import ../sim/wind { Air }
import ./light { Light }
import ./shapes { cell_random, rough }

// The land is seen in perspective, and would shrink to nothing at this point.
pub const vanishing_point = vec2(31, 10)

// How large things look when they stand at height y in the picture.
pub fn scale_at(y: F32) -> F32 { max(1 - y / vanishing_point.y, 0.05) }

// The wind's columns, for shaders to read.
pub type Profile = gpu.Buffer<Air>

// The air at x, blended between the two nearest columns.
pub fn air_at(profile: Profile, x: F32) -> Air {
  (west, east) = (
    profile.items()[place_at(x - column_width / 2)],
    profile.items()[place_at(x + column_width / 2)],
  )
  t = fract(x / column_width - 0.5)
  Air { surface: mix(west.surface, east.surface, t), slope: mix(west.slope, east.slope, t) }
}

// Where the shadow of a point that's one meter above x falls, measured from x.
pub fn shadow_reach(x: F32, light: Light) -> Vec2 {
  vec2((x - light.sun_at.x) * 0.085, -1) * (3.1 - light.sun_at.y * 0.12)
}

// The wind carves the tundra into long ridges, whose edges catch the sun.
pub fn tundra_exposure(at: Vec2, profile: Profile, light: Light) -> F32 {
  on_land = vec2((at.x - vanishing_point.x) * 0.3, 26) / scale_at(at.y)
  carved = on_land + vec2(0, noise(on_land * 0.7) * 1.6)
  relief = (rough(carved) - rough(carved + vec2(0.03, 0.16))) * 1.1
  sheen = exp(-((at.x - light.sun_at.x) / (11 * scale_at(at.y))).powi(2))
  saturate(0.5 + sheen * 0.36 + relief + at.y * 0.015)
    * (1 - drift_shadow(at, profile, light) * 0.85)
}

fn drift_shadow(at: Vec2, profile: Profile, light: Light) -> F32 {
  if at.y >= 0 { return 0 }
  height = at.y / shadow_reach(at.x, light).y
  spread = shadow_reach(light.sun_at.x + 1, light).x * height
  caster = (at.x + light.sun_at.x * spread) / (1 + spread)
  smoothstep(0, 0.1 + height * 0.12, air_at(profile, caster).surface - height)
}

// Single crystals flash as the sun moves.
pub fn sparkle(at: Vec2, light: Light) -> F32 {
  luck = cell_random(at * 9)
  spot = smoothstep(0.45, 0.1, ((at * 9).map(fract) - 0.5).length())
  spot * smoothstep(0.985, 1, luck) * saturate(sin(light.time * 1.5 + luck * 9000))
}

// A drift's near side slopes down toward the viewer, so its toe is a little below the line that it
// stands on.
pub fn drift_color(at: Vec2, profile: Profile, light: Light) -> Rgba {
  air = air_at(profile, at.x)
  (below_crest, toe) = (air.surface - at.y, -0.12 - air.surface * 0.3)
  coverage =
    light.coverage(-below_crest) * smoothstep(toe, toe * 0.2, at.y) * saturate(air.surface * 12)
  if coverage == 0 { return transparent }

  // Lower down, the light follows the drift's broad shape more than its crest's.
  reach = 0.4 + below_crest * 0.8
  slope =
    (air_at(profile, at.x + reach).surface - air_at(profile, at.x - reach).surface) / (2 * reach)
  facing_sun = -slope * smoothstep(-7, 7, light.sun_at.x - at.x).mul_add(2, -1)
  ripples = rough(vec2(at.x * 0.55, (at.y - air.surface * 0.6) * 4.5)) - 0.5
  glow = exp(-below_crest * 9) * 0.6 + exp(-below_crest * 0.9) * 0.36
  exposure = saturate(0.3 + glow + facing_sun * 0.5 + ripples * 0.3) + sparkle(at, light)
  (light.on_snow(exposure) + light.colors.shade * (glow * light.dusk)).with_alpha(coverage)
}
