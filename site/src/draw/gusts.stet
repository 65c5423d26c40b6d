// The wind made visible: veils that race across the land in a storm, and the streaks that a drag
// leaves. They're only a picture, and carry no flakes.
import gpu
import graphics { RenderPass }
import shading { Quad, Rgba, Vec2, abs, exp, noise, sin, smoothstep, vec2, white }
import ./light { Light }
import ./shapes { rough }

pub const streak_seconds: F32 = 1.2

// `speed` is positive toward the east.
pub data Streak { at: Vec2, speed: F32, age: F32 = 0 }

pub fn draw_veils(edit pass: RenderPass, light: Light) {
  if light.storm > 0 {
    pass.fill_with_alpha(:alpha, pixel => veil(pixel.position_2d(), light))
  }
}

pub fn draw_streaks(edit pass: RenderPass, streaks: [Streak]) {
  pass.draw_quads(
    gpu.Buffer.of(streaks),
    :alpha,
    streak => streak.quad(),
    (pixel, streak) => streak.color_at(pixel.uv),
  )
}

fn veil(at: Vec2, light: Light) -> Rgba {
  along = at.x - light.wind_run * 0.8
  swell = noise(vec2(at.x * 0.12 - light.wind_run * 0.04, at.y * 0.15)) * 2.5
  wisps = smoothstep(0.35, 0.9, rough(vec2(along * 0.09, (at.y + swell) * 0.6)))
  light.on_snow(0.8).with_alpha(wisps * light.storm * (0.14 + 0.5 * exp(-abs(at.y + 1) * 0.2)))
}

fn Streak.quad(self) -> Quad {
  Quad { center: @at + vec2(@speed * @age, 0), across: vec2(@speed * 0.18, 0), down: vec2(0, 0.6) }
}

// A wavy line that's thickest near its head.
fn Streak.color_at(self, uv: Vec2) -> Rgba {
  off_line = abs(uv.y - 0.5 - sin(uv.x * 5 + @age * 12 + @at.x) * 0.22)
  thickness = 0.005 + uv.x * uv.x * (1 - uv.x) * 0.5
  white.with_alpha(smoothstep(thickness, 0, off_line) * (1 - @age / streak_seconds) * 0.8)
}
