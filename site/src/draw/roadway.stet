// The road, the poles that mark its limit, and the gate that shuts when the snow passes that.
import gpu
import graphics { RenderPass }
import shading {
  Quad, Rgb, Rgba, Vec2, abs, direction, exp, fract, gray, rgb, saturate, smoothstep, step,
  transparent, vec2,
}
import ../rules/flake { column_width, meters_deep }
import ../rules/road
import ./ground { scale_at }
import ./light { Light }
import ./shapes { Paint, box, disc, rough, stroke }

const middle = F32(road.start + road.end) / 2 * column_width
const half_width = F32(road.end - road.start) / 2 * column_width

// The road goes over the hill at this height in the picture.
const brow: F32 = 7.1

const iron = rgb(0.02, 0.022, 0.035)
const warning_red = rgb(1, 0.03, 0.02)
const go_green = rgb(0.03, 1, 0.3)

// Where the road is at height y in the picture. `across` runs from -1 at its west side to 1.
pub fn point_on(y: F32, across: F32) -> Vec2 {
  vec2(middle + y * y * (if y > 0 { 0.11 } else { 0.03 }) + across * half_width * scale_at(y), y)
}

// `snow_cover` runs from 0 when the road is clear to 1 when it's closed.
pub fn surface_color(at: Vec2, snow_cover: F32, light: Light) -> Rgba {
  across = (at.x - point_on(at.y, 0).x) / (half_width * scale_at(at.y))
  if abs(across) > 1.5 or at.y > brow { return transparent }
  streaks = rough(vec2(across * 1.3, 34 / scale_at(at.y)))
  ruts = smoothstep(0.14, 0.03, abs(abs(abs(across) - 0.5) - 0.3))
  drifted = snow_cover * exp(at.y * 0.6) * step(at.y, 0)
  dusting = smoothstep(0.24, 0.84, (streaks + drifted) * 0.6 + across.powi(6) * 0.35 - ruts * 0.15)
  gravel = light.on(rgb(0.19, 0.25, 0.38) * (1 - ruts * 0.35), 0.35)
  inside = smoothstep(1.08, 0.98, abs(across) + (streaks - 0.5) * 0.25)
  gravel.mix(light.on_snow(0.4), dusting).with_alpha(inside * saturate((brow - at.y) * 3))
}

// `lowered` runs from 0 when the gate is up to 1 when it's down.
pub data Gate { is_closed: Bool, lowered: F32 }

pub fn draw_gate(edit pass: RenderPass, gate: Gate, light: Light) {
  pass.draw_quads(
    gpu.Buffer.of([gate]),
    :premultiplied,
    _ => Quad.rectangle(vec2(middle, 2.6), vec2(8, 6.4), 0),
    (pixel, drawn) => drawn.color_at(pixel.position_2d() - vec2(middle, 0), light),
  )
}

fn Gate.color_at(self, at: Vec2, light: Light) -> Rgba {
  var paint = Paint(light.pixel)
  paint_limit(edit paint, at, light)
  @paint_boom(edit paint, at - vec2(half_width, 1.25), light)
  @paint_signal(edit paint, at + vec2(half_width, 0))
  paint.color
}

// Each pole is yellow up to the limit and red above it, and a dashed line joins the two marks.
fn paint_limit(edit paint: Paint, at: Vec2, light: Light) {
  limit = meters_deep(road.limit)
  if fract(at.x * 2 + 0.3) < 0.6 {
    paint.fill(box(at, vec2(0, limit), vec2(half_width, light.pixel * 0.8)), warning_red)
  }

  pole = box(vec2(abs(at.x), at.y), vec2(half_width, 0.6), vec2(0.07, 0.7))
  paint.fill(pole - 0.03, iron)
  paint.fill(pole, if at.y > limit { warning_red } else { rgb(1, 0.7, 0.05) })
}

fn Gate.paint_boom(self, edit paint: Paint, from_hinge: Vec2, light: Light) {
  along = direction(1.5 + smoothstep(0, 1, @lowered) * 1.64)
  bands = warning_red.mix(gray(0.95), step(0.5, fract(from_hinge.dot(along) * 1.1)))
  paint.fill(stroke(from_hinge, along * -0.3, along * 3.7, 0.07), light.on(bands, 0.8))
  paint.fill(disc(from_hinge, Vec2.zero(), 0.15), iron)
}

fn Gate.paint_signal(self, edit paint: Paint, at: Vec2) {
  paint.fill(box(at, vec2(0, 1.7), vec2(0.04, 0.4)), iron)
  paint.fill(box(at, vec2(0, 2.5), vec2(0.14, 0.36)) - 0.12, iron)
  (lamp, color) = if @is_closed { (vec2(0, 2.72), warning_red) } else { (vec2(0, 2.28), go_green) }
  paint.wash(color, smoothstep(1.1, 0, (at - lamp).length()).powi(4) * 0.4)
  paint.fill(disc(at, lamp, 0.17), color)
}
