// A slatted fence, and the shape of the shelter that it gives. Lengths are in meters.
import shading { modulo, smoothstep }

const slat_millimeters = 240
pub const slat_width: F32 = F32(slat_millimeters) / 1000

// `foot` is how deep the snow was where the fence was set, and `gap` is the space between slats.
pub data Fence { x: F32, foot: F32, height: F32, gap: F32 }

pub fn Fence.top(self) -> F32 { @foot + @height }

// How many slats it's built from.
pub fn Fence.slats(self) -> Size { slats_within(millimeters(@height), millimeters(@gap)) }

// How many of its slats have their upper edges above snow of this depth.
pub fn Fence.slats_above(self, snow_depth: F32) -> Size {
  claim result <= @slats()

  min(slats_within(millimeters(@top() - snow_depth), millimeters(@gap)), @slats())
}

// How many upper edges are less than `length` below a fence's top. Both are in millimeters.
pub fn slats_within(length: Size, gap: Size) -> Size {
  claim (result - 1) * (240 + gap) < length <= result * (240 + gap)

  length.ceil_div(slat_millimeters + gap)
}

// Slats are counted in whole numbers, so that rounding can't lift an edge out of level snow.
fn millimeters(length: F32) -> Size { (length * 1000).round().to_int_clamped(0, Size.largest()) }

// The share of the fence that's open.
fn Fence.porosity(self) -> F32 { @gap / (@gap + slat_width) }

// How far y is below the upper edge of a slat. The slats are nailed on from the top down.
pub fn Fence.below_slat_edge(self, y: F32) -> F32 { modulo(@top() - y, slat_width + @gap) }

pub fn Fence.has_slat_at(self, y: F32) -> Bool {
  @foot <= y <= @top() and @below_slat_edge(y) <= slat_width
}

// The share of the wind that it stops. A solid fence's is over 1, since its eddy blows backward.
// The shelter fades away as the snow closes over the top.
pub fn Fence.calm(self, snow_depth: F32) -> F32 {
  (1.1 - @porosity().pow(1.4)) * smoothstep(0.45, 0.1, snow_depth - @top())
}

// How high the sheltered air reaches, at some distance downwind, which is negative upwind. Air that
// bleeds through the gaps stretches the lee, and air that can't get through backs up in front.
pub fn Fence.shelter_roof(self, downwind: F32) -> F32 {
  size = @height + @foot * 0.5
  reach = size * (if downwind >= 0 { 2.2 + 6.5 * @porosity() } else { 2.2 - 2 * @porosity() })
  (@top() + 0.7) * smoothstep(1.15, 0.05, downwind.abs() / reach)
}
