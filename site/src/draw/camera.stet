// Which part of the field the window shows. The ground stays at the same height in the window, so
// the camera only zooms and slides sideways.
import shading { Camera2d, Vec2, clamp, vec2 }
import ../rules/flake { field_width }

const narrowest_view: F32 = 14

// A tall window shows only part of the field, so that it isn't all sky.
const tallest_view: F32 = 64

// style.css lays out the page around this, as `--ground-line` and `--below-ground`.
const share_above_ground: F32 = 0.7

pub type Edge = west | east

// `aspect` is the window's width over its height.
pub type Camera { middle: F32 = 22, width: F32 = field_width, aspect: F32 = 1.6 }

pub fn Camera.new() -> Camera { Camera {} }

pub fn Camera.resize(edit self, aspect: F32) { @aspect = aspect }

// The view's height is negative, because the world's y runs up.
pub fn Camera.view(self) -> Camera2d {
  width = min(@width, tallest_view * @aspect)
  left = clamp(@middle - width / 2, 0, field_width - width)
  Camera2d {
    top_left: vec2(left, width / @aspect * share_above_ground),
    size: vec2(width, -width / @aspect),
  }
}

// `uv` runs from (0, 0) at the window's top left to (1, 1).
pub fn Camera.to_world(self, uv: Vec2) -> Vec2 { @view().top_left + uv * @view().size }

// The window's edges that the field runs on past. A sliver that's left by rounding doesn't count.
pub fn Camera.edges_with_more(self) -> List<Edge> {
  (west, width) = (@view().top_left.x, @view().size.x)
  east = field_width - width - west
  Edge.all.filter(edge => (if edge == :west { west } else { east }) > width / 1000)
}

// Zooms in by `scale` around `anchor`, and then slides the picture. `anchor` and `slide` are shares
// of the window's width.
pub fn Camera.move(edit self, anchor: F32, scale: F32, slide: F32) {
  held = @to_world(vec2(anchor, 0)).x

  // A slide mustn't keep an upright phone's narrow view for when it's turned sideways.
  if scale != 1 {
    @width = clamp(@view().size.x / max(scale, 0.01), narrowest_view, field_width)
  }

  @middle = held + (0.5 - anchor - slide) * @view().size.x
}
