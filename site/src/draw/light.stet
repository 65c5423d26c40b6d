// The sun's circle, and the light that everything is colored by.
import math { tau }
import shading { Rgb, Vec2, direction, gray, saturate, smoothstep, srgb, vec2 }

pub const horizon: F32 = 7
const circle_seconds: F32 = 160

// `low_sky` is the color at the horizon, and `shade` is the light that reaches a shadow.
pub data Palette { high_sky: Rgb, mid_sky: Rgb, low_sky: Rgb, sun: Rgb, shade: Rgb }

const noon = Palette {
  high_sky: srgb(0x1a4c9c),
  mid_sky: srgb(0x58a0d4),
  low_sky: srgb(0xffe4b8),
  sun: srgb(0xffdaa0),
  shade: srgb(0x88a8dc),
}

const sunset = Palette {
  high_sky: srgb(0x24347e),
  mid_sky: srgb(0x9470b0),
  low_sky: srgb(0xffa070),
  sun: srgb(0xffa060),
  shade: srgb(0x8088c6),
}

const midnight = Palette {
  high_sky: srgb(0x060b28),
  mid_sky: srgb(0x16245c),
  low_sky: srgb(0x6a4884),
  sun: srgb(0x96626e),
  shade: srgb(0x4f6cae),
}

fn Palette.mix(self, other: Palette, t: F32) -> Palette {
  Palette {
    high_sky: @high_sky.mix(other.high_sky, t),
    mid_sky: @mid_sky.mix(other.mid_sky, t),
    low_sky: @low_sky.mix(other.low_sky, t),
    sun: @sun.mix(other.sun, t),
    shade: @shade.mix(other.shade, t),
  }
}

// What every shader needs to know about this moment. `dusk` and `storm` run from 0 to 1. `wind_run`
// is how far the wind has traveled, and `pixel` is the size of a pixel, both in meters.
pub data Light {
  time: F32,
  sun_at: Vec2,
  colors: Palette,
  dusk: F32,
  storm: F32,
  wind: F32,
  wind_run: F32,
  pixel: F32,
}

// The sun passes high from west to east, and comes back along the horizon.
pub fn Light.new(time: F32, wind: F32, wind_run: F32, pixel: F32) -> Light {
  orbit = direction(2.25 - time / circle_seconds * tau)
  sun_at = vec2(20 + orbit.x * 13, horizon + 3.6 + orbit.y * 4)
  dusk = smoothstep(-0.45, -0.92, orbit.y)
  colors = noon.mix(sunset, smoothstep(0.75, -0.3, orbit.y)).mix(midnight, dusk)
  Light { time, sun_at, colors, dusk, storm: smoothstep(5, 28, wind.abs()), wind, wind_run, pixel }
}

// How a surface of this color looks when `exposure` of the sunlight reaches it.
pub fn Light.on(self, color: Rgb, exposure: F32) -> Rgb {
  color * (@colors.shade + @colors.sun * (exposure * (1 - @storm * 0.55)))
}

pub fn Light.on_snow(self, exposure: F32) -> Rgb { @on(gray(0.9), exposure * 0.95) }

// The color of air that's thick with snow.
pub fn Light.murk(self) -> Rgb {
  @colors.shade * 0.42 + @colors.mid_sky * 0.15 + @colors.low_sky * 0.06
}

// Fades a color into the distance, which runs from 0 to 1.
pub fn Light.hazed(self, color: Rgb, distance: F32) -> Rgb {
  color.mix(@murk(), saturate(distance * (0.3 + @storm * 0.65)))
}

// How much of a pixel a shape covers, given how far the pixel is outside it.
pub fn Light.coverage(self, outside: F32) -> F32 { saturate(0.5 - outside / @pixel) }
