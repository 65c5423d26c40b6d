// Draws a winter, from far to near.
import gpu
import graphics { RenderPass }
import ../rules/flake { place_at }
import ../rules/road
import ../sim/fence { Fence }
import ../sim/winter { Winter }
import ./coast
import ./cut { Cut }
import ./fences
import ./flakes
import ./ground
import ./light { Light }
import ./roadway { Gate }
import ./village

pub fn draw(edit pass: RenderPass, winter: Winter, light: Light, plan: Fence?, opened: Cut?) {
  profile = gpu.Buffer.of(winter.wind.columns)
  pass.fill(pixel => coast.color_at(pixel.position_2d(), profile, light))
  snow_cover = min(F32(road.deepest(winter.snow.pack)) / F32(road.limit), 1)
  pass.fill_with_alpha(
    :alpha,
    pixel => roadway.surface_color(pixel.position_2d(), snow_cover, light),
  )
  village.draw(edit pass, light)
  fences.draw_shadows(edit pass, winter.fences, profile, light)
  fences.draw_standing(edit pass, winter.fences, profile, light)
  pass.fill_with_alpha(:alpha, pixel => ground.drift_color(pixel.position_2d(), profile, light))
  if opened is some(cut) {
    cut.draw_face(edit pass, winter.snow.pack, light)
    inside = winter.fences.filter(fence => cut.west() <= place_at(fence.x) <= cut.east())
    fences.draw_through(edit pass, inside, profile, light)
    cut.draw_probe(edit pass, winter.snow.pack, light)
  }

  roadway.draw_gate(
    edit pass,
    Gate { is_closed: winter.is_road_closed(), lowered: winter.gate_lowered },
    light,
  )
  if plan is some(fence) { fences.draw_plan(edit pass, fence, profile, light) }
  pass.draw_quads(
    gpu.Buffer.of(winter.snow.airborne),
    :alpha,
    flake => flakes.quad(flake, light),
    (pixel, flake) => flakes.color_at(flake, pixel, light),
  )
}
