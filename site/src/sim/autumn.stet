// What the first storms left before the player arrived. Flying their flakes would hold up the page,
// so each one is blown in and laid straight on a drift of a likely shape.
import shading { Vec2, noise, smoothstep, vec2 }
import ../rules/flake { Flake, meters_deep, middle_of }
import ../rules/road
import ../rules/snow { Snow }
import ../rules/snowpack { column_count }
import ./fence { Fence }

const storms = 4
const buried_fence = Fence { x: 6, foot: 0, height: 1.5, gap: 0.12 }

pub const fences: List<Fence> = [buried_fence, Fence { x: 13, foot: 0, height: 3, gap: 0.24 }]

// The storm that follows the autumn's last is the one that a winter opens in.
pub fn snow() -> Snow {
  var fallen = Snow()
  for storm in 1..=storms {
    for place in 0..column_count {
      depth = (depth_after(F32(storm), middle_of(place)) / meters_deep(1)).to_int_clamped()
      while fallen.pack.depth(place) < depth {
        fallen.blow_in(Flake { at: Vec2.zero(), velocity: Vec2.zero(), weight: 1 })
        fallen.settle(0, place)
      }
    }

    fallen.begin_storm()
  }

  fallen
}

fn depth_after(storm: F32, x: F32) -> F32 {
  past_crest = x - buried_fence.x - storm * 0.22
  reach = if past_crest > 0 { 2.5 + storm * 2.1 } else { 3.4 + storm * 0.7 }
  drift = (0.25 + storm * 0.45) * smoothstep(1, 0, past_crest.abs() / reach)
  from_road = (x - middle_of((road.start + road.end) / 2)).abs()
  drift + storm * (0.02 + noise(vec2(x * 0.3, storm * 0.2)) * 0.07) * smoothstep(2.5, 6, from_road)
}
