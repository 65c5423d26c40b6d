// The trucks and the plough, seen from the front as they come down the road.
import gpu
import graphics { RenderPass }
import shading {
  Quad, Rgb, Rgba, Vec2, abs, fract, gray, rgb, saturate, sin, smoothstep, srgb, step, vec2,
}
import ../sim/traffic { Traffic, hilltop, out_of_sight }
import ./ground { scale_at }
import ./light { Light }
import ./roadway { point_on }
import ./shapes { Paint, box, disc }

const truck_colors: [Rgb; 4] = [srgb(0x2c9c5a), srgb(0xd8402f), srgb(0x3584d8), srgb(0xf0e6cc)]
const plough_color = srgb(0xff8a14)
const rubber = gray(0.015)

pub data Vehicle { at: Vec2, color: Rgb, is_plough: Bool = false }

// They go from far to near.
pub fn on_the_road(traffic: Traffic) -> List<Vehicle> {
  color = truck_colors[traffic.trips.floor_mod(truck_colors.size)]
  var all: List<Vehicle> = [Vehicle { at: point_on(traffic.truck, -0.5), color }]
  if traffic.plough_position() is some(y) {
    all.push(Vehicle { at: point_on(y, 0.5), color: plough_color, is_plough: true })
  }

  all.sorted_by(vehicle => -vehicle.at.y)
}

pub fn draw(edit pass: RenderPass, vehicles: [Vehicle], light: Light) {
  pass.draw_quads(
    gpu.Buffer.of(vehicles),
    :premultiplied,
    vehicle => Quad.square(
      vehicle.at + vec2(0, 1.3) * scale_at(vehicle.at.y),
      2.2 * scale_at(vehicle.at.y),
    ),
    (pixel, vehicle) => vehicle.color_at(pixel.position_2d(), light),
  )
}

fn Vehicle.color_at(self, point: Vec2, light: Light) -> Rgba {
  at = (point - @at) / scale_at(@at.y)
  var paint = Paint(light.pixel / scale_at(@at.y))
  paint.wash(rubber, smoothstep(1, 0.4, (at / vec2(1.2, 0.35)).length()) * 0.5)
  @paint_cab(edit paint, vec2(abs(at.x), at.y), light)
  if @is_plough { paint_blower(edit paint, at, light) }
  paint.color * (saturate((hilltop - @at.y) * 4) * saturate((@at.y - out_of_sight) / 3))
}

// Both sides are alike, so `at.x` is the distance from the middle.
fn Vehicle.paint_cab(self, edit paint: Paint, at: Vec2, light: Light) {
  paint.fill(box(at, vec2(0.62, 0.25), vec2(0.08, 0.18)) - 0.08, rubber)
  paint.fill(box(at, vec2(0.86, 1.35), vec2(0.07, 0.1)), rubber)
  leaning = vec2(at.x + (at.y - 1.1) * 0.13, at.y)
  paint.fill(box(leaning, vec2(0, 1.45), vec2(0.65, 0.3)) - 0.12, light.on(@color, 0.45))
  paint.fill(
    box(leaning, vec2(0, 1.48), vec2(0.58, 0.18)) - 0.06,
    light.colors.mid_sky * (at.y - 1.1) * 0.8,
  )
  paint.fill(box(at, vec2(0, 1.89), vec2(0.55, 0.01)) - 0.06, light.on_snow(0.9))
  paint.fill(box(at, vec2(0, 0.78), vec2(0.7, 0.26)) - 0.13, light.on(@color, 0.7))
  paint.fill(
    box(at, vec2(0, 0.8), vec2(0.34, 0.17)),
    gray(0.02 + step(0.6, fract(at.y * 9)) * 0.15),
  )
  paint.fill(box(at, vec2(0, 0.44), vec2(0.83, 0.03)) - 0.04, light.on(gray(0.4), 0.5))
  paint.wash(
    rgb(1, 0.85, 0.5),
    smoothstep(0.9, 0, disc(at, vec2(0.58, 0.85), 0)).powi(4) * (0.1 + light.dusk * 0.6),
  )
  paint.fill(disc(at, vec2(0.58, 0.85), 0.13), rgb(1, 0.95, 0.7))
}

// A drum that spins in front, a chute on the roof, and a flashing beacon.
fn paint_blower(edit paint: Paint, at: Vec2, light: Light) {
  paint.fill(box(at, vec2(0, 2.2), vec2(0.13, 0.35)), rubber)
  paint.fill(box(at, vec2(0, 0.33), vec2(1, 0.35)), light.on(plough_color, 0.7))
  blades = step(0.5, fract(abs(at.x) * 2.5 + at.y * 2 + light.time * 3))
  paint.fill(box(at, vec2(0, 0.3), vec2(0.9, 0.26)), rubber.mix(rgb(0.9, 0.65, 0.03), blades))
  paint.wash(
    rgb(1, 0.5, 0.03),
    smoothstep(1.3, 0, disc(at, vec2(0.42, 2.05), 0)).powi(3) * saturate(sin(light.time * 7)) * 0.7,
  )
  paint.fill(disc(at, vec2(0.42, 2.05), 0.12), rgb(1, 0.65, 0.1))
}
