// The airborne flakes. Each one that's drawn is one that Snow counts.
import gpu
import graphics { Fragment, RenderPass }
import shading { Quad, Rgba, Vec2, fract, gray, mix, smoothstep, vec2 }
import ../rules/flake { Flake }
import ../sim/flight { cloud_base }
import ./light { Light }
import ./shapes { cone }

// A flake is smeared over the way that it comes in this long, as it would be in a photograph.
const shutter_seconds: F32 = 0.018

pub fn draw(edit pass: RenderPass, airborne: [Flake], light: Light) {
  pass.draw_quads(
    gpu.Buffer.of(airborne),
    :alpha,
    flake => quad(flake, light),
    (pixel, flake) => color_at(flake, pixel, light),
  )
}

fn radius(flake: Flake, light: Light) -> F32 {
  max(mix(0.018, 0.05, fract(flake.weight * 97).powi(3)), light.pixel * 0.6)
}

fn tail(flake: Flake) -> Vec2 { flake.at - flake.velocity * shutter_seconds + vec2(0, 0.001) }

fn quad(flake: Flake, light: Light) -> Quad {
  Quad.stroke(tail(flake), flake.at, radius(flake, light) + light.pixel)
}

fn color_at(flake: Flake, pixel: Fragment, light: Light) -> Rgba {
  coverage =
    light.coverage(cone(pixel.position_2d(), tail(flake), flake.at, 0, radius(flake, light)))
  below_clouds = smoothstep(cloud_base, cloud_base - 3, flake.at.y)
  blur = 1 + flake.velocity.length() * 0.035
  (light.on_snow(0.8) + gray(0.3)).with_alpha(coverage * below_clouds / blur)
}
