// Draws a winter, from far to near.
import gpu
import graphics { RenderPass }
import shading { Rgb, Vec2 }
import ../sim/winter { Winter }
import ./flakes
import ./ground { Profile }
import ./light { Light, horizon }
import ./sky

pub fn draw(edit pass: RenderPass, winter: Winter, light: Light) {
  profile = gpu.Buffer.of(winter.wind.columns)
  pass.fill(pixel => landscape(pixel.position_2d(), profile, light))
  pass.fill_with_alpha(:alpha, pixel => ground.drift_color(pixel.position_2d(), profile, light))
  pass.draw_quads(
    gpu.Buffer.of(winter.snow.airborne),
    :alpha,
    flake => flakes.quad(flake, light),
    (pixel, flake) => flakes.color_at(flake, pixel, light),
  )
}

fn landscape(at: Vec2, profile: Profile, light: Light) -> Rgb {
  if at.y > horizon { return sky.color_at(at, light) }
  light.on_snow(ground.tundra_exposure(at, profile, light))
}
