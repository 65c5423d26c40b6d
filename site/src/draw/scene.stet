// Draws a winter, from far to near.
import gpu
import graphics { RenderPass }
import ../rules/flake { place_at }
import ../rules/road
import ../sim/fence { Fence }
import ../sim/winter { Winter }
import ./aim { draw_mark }
import ./animal
import ./coast
import ./cut { Cut }
import ./fences
import ./flakes
import ./ground { Profile }
import ./gusts
import ./light { Light }
import ./roadway { Gate }
import ./vehicles
import ./village

pub fn draw(
  edit pass: RenderPass,
  winter: Winter,
  light: Light,
  aim: F32?,
  plan: Fence?,
  opened: Cut?,
) {
  profile = gpu.Buffer.of(winter.wind.columns)
  traffic = vehicles.on_the_road(winter.traffic)
  gate = Gate { is_closed: winter.is_road_closed(), lowered: winter.gate_lowered }

  draw_land(edit pass, winter, profile, light)
  vehicles.draw(edit pass, traffic.filter(vehicle => vehicle.at.y >= 0), light)
  fences.draw_standing(edit pass, winter.fences, profile, light)
  pass.fill_with_alpha(:alpha, pixel => ground.drift_color(pixel.position_2d(), profile, light))
  if opened is some(cut) { draw_cut(edit pass, cut, winter, profile, light) }
  animal.draw_fox(edit pass, winter.fox, profile, light)
  roadway.draw_gate(edit pass, gate, light)
  if plan is some(fence) { fences.draw_plan(edit pass, fence, profile, light) }
  flakes.draw(edit pass, winter.snow.airborne, light)
  vehicles.draw(edit pass, traffic.filter(vehicle => vehicle.at.y < 0), light)
  if aim is some(x) { draw_mark(edit pass, x, light) }
}

fn draw_land(edit pass: RenderPass, winter: Winter, profile: Profile, light: Light) {
  pass.fill(pixel => coast.color_at(pixel.position_2d(), profile, light))
  cover = min(F32(road.deepest(winter.snow.pack)) / F32(road.limit), 1)
  pass.fill_with_alpha(:alpha, pixel => roadway.surface_color(pixel.position_2d(), cover, light))
  village.draw(edit pass, light)
  fences.draw_shadows(edit pass, winter.fences, profile, light)
  gusts.draw_veils(edit pass, light)
}

fn draw_cut(edit pass: RenderPass, cut: Cut, winter: Winter, profile: Profile, light: Light) {
  cut.draw_face(edit pass, winter.snow.pack, light)
  inside = winter.fences.filter(fence => cut.west() <= place_at(fence.x) <= cut.east())
  fences.draw_through(edit pass, inside, profile, light)
  cut.draw_probe(edit pass, winter.snow.pack, light)
}
