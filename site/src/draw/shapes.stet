// Tools for shaders: distances to simple shapes, which are negative inside them, and kinds of
// noise.
import shading { Rgb, Rgba, Vec2, floor, mix, noise, random, saturate, transparent, vec2 }

// One pixel of a picture that's built up from shapes, each over the last. `color` is premultiplied,
// and `pixel` is the pixel's size in the shapes' units.
pub data Paint { color: Rgba, pixel: F32 }

pub fn Paint.new(pixel: F32) -> Paint { Paint { color: transparent, pixel } }

pub fn Paint.wash(edit self, color: Rgb, opacity: F32) {
  @color = @color.mix(color.opaque(), opacity)
}

pub fn Paint.fill(edit self, distance: F32, color: Rgb) {
  @wash(color, saturate(0.5 - distance / @pixel))
}

pub fn box(at: Vec2, center: Vec2, half_size: Vec2) -> F32 {
  beyond = (at - center).abs() - half_size
  beyond.max(Vec2.zero()).length() + min(max(beyond.x, beyond.y), 0)
}

pub fn disc(at: Vec2, center: Vec2, radius: F32) -> F32 { (at - center).length() - radius }

// A line with round ends, whose radius changes evenly along it.
pub fn cone(at: Vec2, from: Vec2, to: Vec2, from_radius: F32, to_radius: F32) -> F32 {
  along = saturate((at - from).dot(to - from) / (to - from).length_squared())
  disc(at, from.mix(to, along), mix(from_radius, to_radius, along))
}

pub fn stroke(at: Vec2, from: Vec2, to: Vec2, radius: F32) -> F32 {
  cone(at, from, to, radius, radius)
}

// Noise at three scales, from 0 to 1.
pub fn rough(at: Vec2) -> F32 {
  noise(at) * 0.58
    + noise(at * 2.3 + vec2(5.2, 1.3)) * 0.28
    + noise(at * 5.1 + vec2(1.7, 9.2)) * 0.14
}

// A random number from 0 to 1 for the unit square that a point is in.
pub fn cell_random(at: Vec2) -> F32 {
  random((floor(at.x) + floor(at.y) * 1013).to_int_clamped(-9_000_000, 9_000_000))
}
