// Fences, their long striped shadows, and the plan of the one that's about to be set.
import gpu
import graphics { RenderPass }
import shading { Quad, Rgba, Vec2, abs, fract, noise, rgb, saturate, smoothstep, step, vec2 }
import ../rules/flake { field_width }
import ../sim/fence { Fence, slat_width }
import ../sim/wind { heading }
import ./ground { Profile, air_at, shadow_reach }
import ./light { Light }
import ./shapes { Paint }

// A fence stands across the wind, and is drawn a little turned so that its slats can be seen.
const half_width: F32 = 0.92
const post_offset: F32 = 0.72
const slant: F32 = 0.14

const timber = rgb(0.72, 0.25, 0.06)
const post_timber = rgb(0.15, 0.06, 0.03)

// Draws the fences that a drift will then be drawn over. Only its turn would make a buried fence's
// corners stick out, so it fades as the snow covers its middle.
pub fn draw_standing(edit pass: RenderPass, fences: [Fence], profile: Profile, light: Light) {
  pass.draw_quads(gpu.Buffer.of(fences), :premultiplied, quad, (pixel, fence) => {
    showing = smoothstep(0.15, 0, air_at(profile, fence.x).surface - fence.top())
    color_at(fence, pixel.position_2d(), profile, light) * showing
  })
}

// Draws whole fences faintly, over whatever is there.
pub fn draw_through(edit pass: RenderPass, fences: [Fence], profile: Profile, light: Light) {
  pass.draw_quads(
    gpu.Buffer.of(fences),
    :premultiplied,
    quad,
    (pixel, fence) => color_at(fence, pixel.position_2d(), profile, light) * 0.68,
  )
}

fn quad(fence: Fence) -> Quad {
  Quad.rectangle(vec2(fence.x, fence.top() / 2), vec2(2 * half_width + 0.4, fence.top() + 0.8), 0)
}

// How far y is outside the nearest slat.
fn outside_slats(fence: Fence, y: F32) -> F32 {
  from_middle = fence.below_slat_edge(y - fence.gap / 2) - (slat_width + fence.gap) / 2
  max(abs(from_middle) - slat_width / 2, max(y - fence.top(), fence.foot - y))
}

fn color_at(fence: Fence, at: Vec2, profile: Profile, light: Light) -> Rgba {
  (x, y) = (abs(at.x - fence.x), at.y - (at.x - fence.x) * slant)
  var paint = Paint(light.pixel)

  // The posts still reach the snow if a gale has dug under the fence.
  bottom = min(fence.foot, air_at(profile, at.x).surface) - 0.1
  posts = max(min(x, abs(x - post_offset)) - 0.06, max(y - fence.top() - 0.1, bottom - y))
  paint.fill(posts, light.on(post_timber, 0.4))

  down_slat = saturate((fence.below_slat_edge(y - 0.03) - 0.03) / slat_width)
  grain = 0.75 + noise(vec2(at.x * 2, y * 14)) * 0.4
  paint.fill(
    max(outside_slats(fence, y) - 0.01, x - half_width),
    light.on(timber * grain, 1.1 - down_slat * 0.9),
  )
  paint.color
}

pub fn draw_shadows(edit pass: RenderPass, fences: [Fence], profile: Profile, light: Light) {
  pass.draw_quads(
    gpu.Buffer.of(fences),
    :alpha,
    fence => {
      half = shadow_reach(fence.x, light) * (fence.top() / 2)
      Quad { center: vec2(fence.x, 0) + half, across: vec2(half_width * 1.4, 0), down: half }
    },
    (pixel, fence) => {
      (x, y) = (abs(pixel.uv.x * 2 - 1), pixel.uv.y * fence.top())
      solid = max(
        smoothstep(0.04, -0.04, outside_slats(fence, y)),
        smoothstep(0.14, 0.04, min(x, abs(x - 0.72))),
      )
      above_snow = smoothstep(-0.5, 0, y - air_at(profile, fence.x).surface)
      light.on_snow(0.08).with_alpha(solid * smoothstep(1, 0.85, x) * above_snow * 0.9)
    },
  )
}

// A faint fence, under a dashed outline of the air that it would shelter.
pub fn draw_plan(edit pass: RenderPass, plan: Fence, profile: Profile, light: Light) {
  pass.draw_quads(
    gpu.Buffer.of([plan]),
    :alpha,
    fence => Quad.rectangle(
      vec2(field_width / 2, fence.top() / 2 + 0.5),
      vec2(field_width, fence.top() + 1),
      0,
    ),
    (pixel, fence) => {
      at = pixel.position_2d()
      above = at.y - fence.shelter_roof((at.x - fence.x) * heading(light.wind)) + 0.3
      dashes = light.coverage(abs(above) - light.pixel) * step(0.4, fract(at.x * 2))
      tint = light.coverage(above) * fence.calm(0) * 0.16
      rgb(1, 0.85, 0.5)
        .with_alpha(max(dashes * 0.8, tint) * step(air_at(profile, at.x).surface, at.y))
    },
  )

  draw_through(edit pass, [plan], profile, light)
}
