// The fox. Each part of it moves between where it is at a trot and where it is asleep.
import gpu
import graphics { RenderPass }
import shading { Quad, Rgba, Vec2, gray, rgb, sin, vec2 }
import ../sim/fox { Fox }
import ./ground { Profile, air_at }
import ./light { Light }
import ./shapes { Paint, cone, disc, stroke }

const russet = rgb(0.8, 0.2, 0.03)
const soot = rgb(0.05, 0.025, 0.02)

pub fn draw_fox(edit pass: RenderPass, fox: Fox, profile: Profile, light: Light) {
  pass.draw_quads(
    gpu.Buffer.of([fox]),
    :premultiplied,
    drawn => Quad.square(vec2(drawn.x, air_at(profile, drawn.x).surface + 0.3), 1.4),
    (pixel, drawn) => color_at(drawn, pixel.position_2d(), profile, light),
  )
}

fn color_at(fox: Fox, point: Vec2, profile: Profile, light: Light) -> Rgba {
  air = air_at(profile, fox.x)
  level = (point - vec2(fox.x, air.surface)).rotate(vec2(1, -air.slope).normalize_or_zero())
  at = level * vec2(fox.facing, 1) - vec2(0, 0.48 - fox.curled * 0.3)
  var paint = Paint(light.pixel)
  paint_legs(edit paint, fox, at)
  paint_body(edit paint, fox, at, light)
  paint_head(edit paint, at - vec2(0.47, 0.19).mix(vec2(0.3, 0.03), fox.curled), light)
  paint.color
}

// The stride follows the distance walked, so the legs stop when the fox does.
fn paint_legs(edit paint: Paint, fox: Fox, at: Vec2) {
  for leg in 0..4 {
    hip = vec2(if leg < 2 { 0.24 } else { -0.26 }, 0)
    reach = vec2(sin(fox.x * 5 + F32(leg) * 2.6) * 0.2, -0.46) * (1 - fox.curled * 0.9)
    paint.fill(cone(at, hip, hip + reach, 0.06, 0.03), soot)
  }
}

fn paint_body(edit paint: Paint, fox: Fox, at: Vec2, light: Light) {
  (rump, fur) = (vec2(-0.26 + fox.curled * 0.1, 0), light.on(russet, 0.7 + at.y))
  tip = vec2(-0.85, sin(light.time * 3) * 0.06 - 0.08).mix(vec2(-0.58, -0.05), fox.curled)
  paint.fill(cone(at, tip, tip - vec2(0.2, 0), 0.12, 0.02), light.on_snow(0.9))
  paint.fill(cone(at, rump, tip + vec2(0.1, 0), 0.05, 0.13), fur)
  paint.fill(stroke(at, rump, -rump, 0.17 + fox.curled * 0.07), fur)
}

fn paint_head(edit paint: Paint, at: Vec2, light: Light) {
  paint.fill(cone(at, vec2(-0.04, 0.08), vec2(-0.06, 0.3), 0.07, 0.01), soot)
  paint.fill(cone(at, vec2(-0.08, -0.12), vec2(0.22, -0.08), 0.1, 0.02), light.on(gray(0.9), 0.8))
  paint.fill(cone(at, Vec2.zero(), vec2(0.27, -0.05), 0.13, 0.025), light.on(russet, 1))
  paint.fill(min(disc(at, vec2(0.29, -0.05), 0.03), disc(at, vec2(0.08, 0.03), 0.02)), soot)
}
