// The mark that shows where the mouse or the keys are aimed.
import gpu
import graphics { RenderPass }
import shading { Quad, abs, gray, rgb, vec2 }
import ./light { Light }
import ./shapes { Paint }

// It points up from under the ground's line, where it hides no stripe and no drift can cover it.
pub fn draw_mark(edit pass: RenderPass, x: F32, light: Light) {
  pass.draw_quads(
    gpu.Buffer.of([vec2(x, -0.1)]),
    :premultiplied,
    tip => Quad.square(tip, 1),
    (pixel, tip) => {
      at = pixel.position_2d() - tip
      wedge = max(abs(at.x) + at.y * 0.6, -0.6 - at.y)
      var paint = Paint(light.pixel)
      paint.fill(wedge - 0.05, gray(0.02))
      paint.fill(wedge, rgb(1, 0.55, 0.05))
      paint.color
    },
  )
}
