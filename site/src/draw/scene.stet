// Draws a winter, from far to near.
import gpu
import graphics { RenderPass }
import ../sim/winter { Winter }
import ./coast
import ./flakes
import ./ground
import ./light { Light }
import ./village

pub fn draw(edit pass: RenderPass, winter: Winter, light: Light) {
  profile = gpu.Buffer.of(winter.wind.columns)
  pass.fill(pixel => coast.color_at(pixel.position_2d(), profile, light))
  village.draw(edit pass, light)
  pass.fill_with_alpha(:alpha, pixel => ground.drift_color(pixel.position_2d(), profile, light))
  pass.draw_quads(
    gpu.Buffer.of(winter.snow.airborne),
    :alpha,
    flake => flakes.quad(flake, light),
    (pixel, flake) => flakes.color_at(flake, pixel, light),
  )
}
