// The painted houses on the hill, their church, and their smoke.
import gpu
import graphics { RenderPass }
import shading { Quad, Rgb, Rgba, Vec2, abs, exp, fract, gray, rgb, sin, smoothstep, srgb, vec2 }
import ./ground { scale_at }
import ./light { Light }
import ./shapes { Paint, box, disc, rough }

// `at` is the middle of the gable wall's foot. The side wall runs `length` to the east, or to the
// west if that's negative.
data House { at: Vec2, color: Rgb, length: F32, is_church: Bool = false }

// They go from far to near.
const houses: List<House> = [
  House { at: vec2(45.6, 6.9), color: srgb(0xe9b23c), length: 3 },
  House { at: vec2(33.2, 6.1), color: srgb(0x2f9a78), length: -3 },
  House { at: vec2(41, 5.5), color: srgb(0xd0392c), length: 5, is_church: true },
  House { at: vec2(30.6, 4.6), color: srgb(0xe87a30), length: -2.6 },
  House { at: vec2(44.9, 4.9), color: srgb(0x2f78c4), length: 2.8 },
  House { at: vec2(36.8, 4.3), color: srgb(0xf2c037), length: 2.8 },
  House { at: vec2(27.4, 2.5), color: srgb(0xd63c2e), length: -2.6 },
  House { at: vec2(43.6, 2.2), color: srgb(0xd63c2e), length: 2.6 },
  House { at: vec2(38.2, 1.9), color: srgb(0x23a0a0), length: 2.4 },
  House { at: vec2(23.2, 1.4), color: srgb(0xf2c037), length: -1.6 },
]

const tar = rgb(0.035, 0.03, 0.04)
const lamplight = rgb(1.3, 0.72, 0.2)
const chimney_top = vec2(1.3, 3.75)

pub fn draw(edit pass: RenderPass, light: Light) {
  all = gpu.Buffer.of(houses)
  pass.draw_quads(
    all,
    :premultiplied,
    house => house.quad(),
    (pixel, house) => house.color_at(pixel.position_2d(), light),
  )
  pass.draw_quads(
    all,
    :alpha,
    house => house.plume(light),
    (pixel, house) => house.smoke(pixel.uv, light),
  )
}

// A house is drawn in its own units, in which its side wall is always on the right.
fn House.units(self) -> Vec2 { vec2(shading.sign(@length), 1) * (scale_at(@at.y) * 0.88) }

fn House.quad(self) -> Quad {
  size = if @is_church { vec2(12, 10) } else { vec2(9, 6) }
  Quad.rectangle(@at + vec2(1.4, size.y / 2 - 1.4) * @units(), size * @units().y, 0)
}

fn House.color_at(self, point: Vec2, light: Light) -> Rgba {
  at = (point - @at) / @units()
  var paint = Paint(light.pixel / @units().y)
  from_middle = at - vec2(abs(@length) / 2, 0)
  shadow = smoothstep(1, 0.4, ((from_middle + vec2(0, 0.2)) / vec2(3.8, 0.8)).length())
  paint.wash(light.on(rgb(0.22, 0.3, 0.45), 0), shadow * 0.6)
  @paint_walls(edit paint, at, light)
  @paint_roof(edit paint, at, light)
  if @is_church { @paint_steeple(edit paint, at, light) }

  // Snow is banked against the walls, and after dark the windows shine on it.
  bank = box(from_middle, vec2(0, 0.2), vec2(1.5 + abs(@length) / 2, 0.22))
  paint.fill(max(bank, at.y - 0.14 - sin(at.x * 2 + @at.x) * 0.08), light.on(gray(0.6), 0.1))
  spill =
    lamplight * (smoothstep(2.5, 0, (at - vec2(0.4, 1.1)).length()).powi(2) * light.dusk * 0.25)
  haze = light.hazed(paint.color.rgb(), @at.y * 0.035)
  (paint.color.rgb().mix(haze, paint.color.a) + spill).with_alpha(paint.color.a)
}

// How far a point is above the gable's two slopes.
fn above_gable(at: Vec2) -> F32 { (at.y - 3.2 + abs(at.x) * 0.95) * 0.72 }

fn House.paint_walls(self, edit paint: Paint, at: Vec2, light: Light) {
  boards = @color * (0.85 + 0.15 * smoothstep(0, 0.3, fract(at.x * 3.5)))
  (length, trim) = (abs(@length), light.on(gray(0.85), 0.5))
  paint.fill(
    box(at, vec2(1.35 + length / 2, 1), vec2(length / 2 + 0.05, 1)),
    light.on(boards * 0.6, 0.15),
  )
  paint.fill(max(box(at, vec2(0, 1.6), vec2(1.35, 1.6)), above_gable(at)), light.on(boards, 0.55))
  paint.fill(box(vec2(abs(at.x), at.y), vec2(1.32, 0.95), vec2(0.05, 0.95)), trim)
  paint_window(edit paint, vec2(abs(at.x) - 0.6, at.y - 1.15), 0.27, light)
  paint_window(edit paint, at - vec2(0, 2.25), 0.18, light)
  paint_window(edit paint, at - vec2(1.4 + length / 2, 1.15), 0.25, light)
}

fn paint_window(edit paint: Paint, at: Vec2, half_width: F32, light: Light) {
  pane = vec2(half_width, half_width + 0.05) / 2
  lit = max(smoothstep(0, 0.2, light.dusk), smoothstep(0.45, 0.6, light.storm))
  paint.fill(box(at, Vec2.zero(), pane * 2 + 0.07), light.on(gray(0.85), 0.5))
  paint.fill(box(at.abs(), pane + 0.015, pane - 0.015), rgb(0.02, 0.03, 0.07).mix(lamplight, lit))
}

fn House.paint_roof(self, edit paint: Paint, at: Vec2, light: Light) {
  paint.fill(box(at, chimney_top - vec2(0, 0.4), vec2(0.16, 0.4)), tar)
  far_slope = above_gable(vec2(max(at.x - abs(@length), 0), at.y))
  roof = max(max(far_slope - 0.12, -above_gable(at)), max(1.8 - at.y, -at.x))
  paint.fill(roof, light.on_snow(smoothstep(1.2, 3.4, at.y) * 0.7))
  paint.fill(max(abs(above_gable(at) + 0.02) - 0.07, 1.7 - at.y), tar)
  paint.fill(max(abs(above_gable(at) - 0.11) - 0.08, 1.75 - at.y), light.on_snow(0.85))
}

fn House.paint_steeple(self, edit paint: Paint, at: Vec2, light: Light) {
  paint.fill(box(at, vec2(0, 3.9), vec2(0.6, 1.1)), light.on(@color, 0.55))
  paint.fill(disc(at, vec2(0, 4.3), 0.26), light.on_snow(0.6).mix(lamplight, light.dusk))
  paint.fill(max(abs(at.x) - (7.4 - at.y) * 0.32, 5 - at.y), tar)
  paint.fill(
    min(box(at, vec2(0, 7.7), vec2(0.05, 0.5)), box(at, vec2(0, 7.85), vec2(0.27, 0.05))),
    tar,
  )
}

// Smoke rises straight in a lull, and lies flat in a gale.
fn House.plume(self, light: Light) -> Quad {
  half = vec2(light.wind, 4.5).normalize_or_zero() * (@units().y * 3.2)
  Quad {
    center: @at + chimney_top * @units() + half,
    across: half,
    down: half.perpendicular() * 0.4,
  }
}

fn House.smoke(self, uv: Vec2, light: Light) -> Rgba {
  puffs = rough(vec2(uv.x * 6 - light.time * 1.3, uv.y * 4 + @at.x))
  off_center = abs(uv.y - 0.5 + sin(uv.x * 7 - light.time * 1.5 + @at.x) * uv.x * 0.14)
  thickness = smoothstep(0.04 + uv.x * 0.5 * puffs, 0, off_center) * (1 - uv.x) * (0.3 + puffs)
  light.on_snow(0.5).with_alpha(thickness * 0.6)
}
