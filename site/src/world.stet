// A winter, with the camera that it's seen through. app.stet calls these methods.
import browser
import graphics
import shading { black }
import ./draw/camera { Camera }
import ./draw/light { Light }
import ./draw/scene
import ./sim/winter { Winter }

// `wind_run` is how far the wind has traveled, in meters.
pub type World { winter: Winter, camera: Camera, wind_run: F64 = 0 }

pub fn World.new(seed: u32) -> World { World { winter: Winter(seed), camera: Camera() } }

// `aspect` is the window's width over its height.
pub fn World.resize(edit self, aspect: F32) { @camera.resize(aspect) }

pub fn World.step(edit self, seconds: F32) {
  @winter.step(seconds)
  @wind_run += @winter.wind.speed * seconds
}

pub fn World.draw(self, canvas: HTMLCanvasElement) {
  (frame, view) = (graphics.Frame.new(canvas), @camera.view())
  pixel = view.size.x / F32(frame.width)
  light = Light(F32(@winter.seconds), @winter.wind.speed, F32(@wind_run), pixel)
  frame.render_to_screen(black, (edit pass) => {
    pass.camera = view
    scene.draw(edit pass, @winter, light)
  })
}
