// Snow that tests lay in place, without flying it there.
import shading { Vec2 }
import ../rules/flake { Flake }
import ../rules/snow { Snow }
import ../rules/snowpack { Place, Snowpack }

// Each flake is blown in first, since that's the only way to get one.
pub fn lay_snow(edit snow: Snow, place: Place, flakes: Int) {
  for _ in 0..flakes {
    snow.blow_in(Flake { at: Vec2.zero(), velocity: Vec2.zero(), weight: 0 })
    snow.settle(snow.airborne.size - 1, place)
  }
}

// A ridge with its crest at column 100, which falls by `slope` flakes a column for 20 on each side.
pub fn ridge(slope: Int) -> Snowpack {
  var pack = Snowpack()
  for place in 80..120 {
    for _ in 0..slope * (20 - (place - 100).abs()) { pack.add(place) }
  }

  pack
}
