// A winter, with the camera that it's seen through. app.stet and input.stet call these methods.
import browser
import graphics
import shading { Vec2, black, vec2 }
import ./draw/camera { Camera, Edge }
import ./draw/cut { Cut }
import ./draw/gusts { Streak }
import ./draw/light { Light }
import ./draw/scene
import ./readout { Readout }
import ./rules/flake { place_at }
import ./sim/fence { Fence, slats_within }
import ./sim/stock { Salvage }
import ./sim/wind { heading }
import ./sim/winter { Winter }

// A fence's height and the width of its gaps, in centimeters.
pub data Design { height: Int, gap: Int }

pub fn Design.slats(self) -> Size { slats_within(@height * 10, @gap * 10) }

// What the player can ask for. Places and distances are shares of the window's size.
pub type Order =
  | toggle_fence(place: F32, design: Design)
  | undo
  | cut(place: F32)
  | fill_cut
  | new_winter(seed: u32)
  | blow(at: Vec2, distance: F32)
  | move_camera(anchor: F32, scale: F32, slide: F32)

// What an order did, where the player is told of it.
pub type Outcome = pulled_up(Salvage) | put_back

// A drag across the whole window would add this many meters a second to the wind.
const drag_strength: F32 = 70

// `wind_run` is how far the wind has traveled, and `aim` is where the player is pointing, both in
// meters. `plan` is the fence that a tap would set.
pub type World {
  winter: Winter,
  camera: Camera,
  wind_run: F64 = 0,
  aim: F32? = none,
  plan: Fence? = none,
  cut: Cut? = none,
  streaks: List<Streak> = [],
}

pub fn World.new(seed: u32) -> World { World { winter: Winter(seed), camera: Camera() } }

// `aspect` is the window's width over its height.
pub fn World.resize(edit self, aspect: F32) { @camera.resize(aspect) }

pub fn World.obey(edit self, order: Order) -> ignorable Outcome? {
  // Nothing that the player asks for changes a winter that has had its ten minutes.
  claim if old @winter.seconds >= 600 and order is not :new_winter(_) {
    identical(@winter, old @winter) and identical(@streaks, old @streaks)
  }

  // Nor does it move the weather's own storms, or the clock.
  claim if order is not :new_winter(_) {
    identical(@winter.weather.timetable, old @winter.weather.timetable)
      and identical(@winter.seconds, old @winter.seconds)
  }

  // Nor any snow, nor the count that makes a winter practice. Only a new winter resets that.
  claim if order is :new_winter(_) {
    @winter.weather.seconds_calmed == 0 and @winter.stock.in_hand == 12 and @winter.stock.lost == 0
  } else {
    identical(@winter.snow, old @winter.snow)
      and identical(@winter.weather.seconds_calmed, old @winter.weather.seconds_calmed)
  }

  match order {
    :new_winter(seed) => (@winter, @cut) = (Winter(seed), none)
    :cut(place) => @cut = Cut { probe: place_at(@x_at(place)) }
    :fill_cut => @cut = none
    :move_camera(anchor, scale, slide) => @camera.move(anchor, scale, slide)
    :blow(at, distance) => @blow(@camera.to_world(at), distance)
    :toggle_fence(place, design) => {
      if @winter.pull_up_fence(@x_at(place)) is some(salvage) { return :pulled_up(salvage) }
      @winter.set_fence(@fence_at(place, design))
    }
    :undo => {
      @winter.undo_pull()
      return :put_back
    }
  }

  none
}

fn World.blow(edit self, at: Vec2, distance: F32) {
  if distance == 0 or @winter.is_over() { return }
  @winter.push_wind(distance * drag_strength)
  scatter = vec2(0, (at.x * 50).sin() * 1.5)
  @streaks.push(Streak { at: at + scatter, speed: heading(distance) * 16 })
}

// `design` is none unless the fence is the chosen tool.
pub fn World.hover(edit self, place: F32?, design: Design?) {
  // No plan is shown for a fence that would be refused.
  claim if @plan is some(shown) { @winter.refusal_of(shown) is none }

  (@aim, @plan) = (place.map(share => @x_at(share)), none)
  fence = @fence_at(place else return, design else return)
  if @winter.refusal_of(fence) is none { @plan = fence }
}

fn World.x_at(self, place: F32) -> F32 { @camera.to_world(vec2(place, 0)).x }

fn World.fence_at(self, place: F32, design: Design) -> Fence {
  @winter.plan_fence(@x_at(place), F32(design.height) / 100, F32(design.gap) / 100)
}

pub fn World.step(edit self, seconds: F32) {
  claim if old @winter.seconds >= 600 { identical(self, old self) }

  if @winter.is_over() { return }
  @winter.step(seconds)
  @wind_run += @winter.wind.speed * seconds
  for edit streak in @streaks { streak.age += seconds }
  @streaks.retain(streak => streak.age < gusts.streak_seconds)
}

pub fn World.readout(self) -> Readout { Readout.of(@winter, @cut?.probe) }

pub fn World.edges_with_more(self) -> List<Edge> { @camera.edges_with_more() }

pub fn World.draw(self, canvas: HTMLCanvasElement) {
  (frame, view) = (graphics.Frame.new(canvas), @camera.view())
  pixel = view.size.x / F32(frame.width)
  light = Light(F32(@winter.seconds), @winter.wind.speed, F32(@wind_run), pixel)
  frame.render_to_screen(black, (edit pass) => {
    pass.camera = view
    scene.draw(edit pass, @winter, light, @aim, @plan, @cut)
    gusts.draw_streaks(edit pass, @streaks)
  })
}
