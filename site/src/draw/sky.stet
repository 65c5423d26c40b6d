// The sky: the sun with its halo and sun dogs, the clouds, and at midnight the stars and aurora.
import shading { Rgb, Vec2, abs, exp, fract, gray, noise, rgb, saturate, sin, smoothstep, vec2 }
import ./light { Light, horizon }
import ./shapes { cell_random, rough }

const sun_radius: F32 = 0.8
const halo_radius: F32 = 6

pub fn color_at(at: Vec2, light: Light) -> Rgb {
  (height, from_sun) = (max(at.y - horizon, 0), at - light.sun_at)
  glare = exp(-(from_sun * vec2(0.13, 0.3)).length())
  var color = light.colors.high_sky
    .mix(light.colors.mid_sky, exp(-height * height * 0.009))
    .mix(light.colors.low_sky, exp(-height * 0.36))
  color += (light.colors.sun * 0.45 + rgb(0.6, 0.16, 0.02) * light.dusk) * glare
  if light.dusk > 0 { color += (stars(at, light) + aurora(at, light)) * light.dusk }

  cloud = light.colors.shade * 0.6 + light.colors.sun * (0.3 + glare * 1.2)
  color = color.mix(cloud, cloud_cover(at, light)).mix(light.murk(), light.storm * 0.8)
  color + sun(from_sun, light) * (1 - light.storm * 0.75)
}

// Ice in the air bends the sunlight into a ring, with a bright patch on each side.
fn sun(from_sun: Vec2, light: Light) -> Rgb {
  distance = from_sun.length()
  face = light.coverage(distance - sun_radius) * 2 + exp(-distance * 0.9) * 1.1
  beyond_ring = distance - halo_radius
  ring = exp(-abs(beyond_ring) * (if beyond_ring < 0 { 6 } else { 1.8 }))
  dogs =
    0.07 + 0.42 * exp(-from_sun.y * from_sun.y * 1.1) + 0.1 * exp(-from_sun.x * from_sun.x * 0.3)
  prism = rgb(1, 0.5, 0.25).mix(rgb(0.8, 0.9, 1), smoothstep(-0.15, 0.35, beyond_ring))
  (light.colors.sun + rgb(0.5, 0.25, 0.08)) * face + prism * (ring * dogs * (1 - light.dusk))
}

fn cloud_cover(at: Vec2, light: Light) -> F32 {
  streaks = rough(vec2((at.x - light.wind_run * 0.08) * 0.07, at.y * 0.6 + at.x * 0.035))
  smoothstep(0.55 - light.storm * 0.3, 0.9, streaks) * 0.65
}

fn stars(at: Vec2, light: Light) -> Rgb {
  luck = cell_random(at * 1.6)
  center = vec2(fract(luck * 371), fract(luck * 913)) * 0.7 + 0.15
  spot = smoothstep(0.1, 0.02, ((at * 1.6).map(fract) - center).length())
  twinkle = 0.75 + 0.25 * sin(light.time * 3 + luck * 500)
  gray(spot * luck.powi(14) * twinkle * saturate((at.y - horizon) / 7))
}

// A curtain with a sharp lower hem, whose rays fade upward from green to violet.
fn aurora(at: Vec2, light: Light) -> Rgb {
  hem = 13
    + sin(at.x * 0.17 + light.time * 0.13) * 1.5
    + noise(vec2(at.x * 0.25, light.time * 0.2)) * 2.4
  above = at.y - hem
  rays = rough(vec2(at.x * 1.3 + above * 0.2 + light.time * 0.3, light.time * 0.35))
  glow = smoothstep(-0.7, 0.4, above) * exp(-max(above, 0) * (0.85 - rays * 0.7))
  patches = smoothstep(0.1, 0.7, noise(vec2(at.x * 0.09 - light.time * 0.06, 3)))
  rgb(0.04, 0.8, 0.36).mix(rgb(0.35, 0.1, 0.7), saturate(above / 5.5))
    * (glow * (0.2 + rays) * (0.15 + patches * 0.6))
}
