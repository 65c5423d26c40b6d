// The wind over the field, and the sheltered air behind fences, drifts and houses.
import shading { Vec2, sin, smoothstep, vec2 }
import ../rules/flake { column_width, meters_deep, middle_of, place_at }
import ../rules/road
import ../rules/snowpack { Place, Snowpack, column_count }
import ./fence { Fence }

// The wind leaves a drift's crest, and comes down behind it at this slope.
const lee_slope: F32 = 0.24
const lee_calm: F32 = 0.75

// The houses along the road slow the wind, which is why snow drops there if nothing else stops it.
const village_calm: F32 = 0.88

// The snow that the air over one column blows across: its height in meters, and its slope.
pub data Air { surface: F32, slope: F32 }

// Air that's slowed by the share `calm`, from the snow's surface up to `roof`.
data Shelter { roof: F32, calm: F32 }

// `speed` is the open wind's, in meters a second, and is positive when it blows toward the east.
// `shelters` has all those that cover each column.
pub type Wind {
  pub readonly speed: F32,
  pub readonly time: F32,
  pub readonly columns: List<Air>,
  shelters: List<List<Shelter>>,
} where columns.size == column_count and shelters.size == column_count

pub fn Wind.new(speed: F32, time: F32, pack: Snowpack, fences: [Fence]) -> Wind {
  var wind = Wind {
    speed,
    time,
    columns: List.filled_by(column_count, place => open_air(pack, place)),
    shelters: List.filled(column_count, List<Shelter>()),
  }

  wind.shelter_behind_drifts()
  wind.shelter_by_village()
  for fence in fences { wind.shelter_by_fence(fence) }
  wind
}

fn open_air(pack: Snowpack, place: Place) -> Air {
  surface = meters_deep(pack.depth(place))
  (west, east) = (max(place - 4, 0), min(place + 4, column_count - 1))
  rise = meters_deep(pack.depth(east) - pack.depth(west))
  Air { surface, slope: rise / (F32(east - west) * column_width) }
}

fn Wind.add_shelter(edit self, place: Place, roof: F32, calm: F32) {
  if roof > @columns[place].surface and calm > 0 { @shelters[place].push(Shelter { roof, calm }) }
}

fn Wind.shelter_behind_drifts(edit self) {
  var roof: F32 = 0
  for k in 0..column_count {
    place = if @speed >= 0 { k } else { column_count - 1 - k }
    roof = max(@columns[place].surface, roof - lee_slope * column_width)
    @add_shelter(place, roof, lee_calm)
  }
}

fn Wind.shelter_by_village(edit self) {
  middle = middle_of((road.start + road.end) / 2)
  for place in 0..column_count {
    @add_shelter(place, 2.6 * smoothstep(7, 2, (middle_of(place) - middle).abs()), village_calm)
  }
}

fn Wind.shelter_by_fence(edit self, fence: Fence) {
  calm = fence.calm(@air_at(fence.x).surface)
  for place in 0..column_count {
    @add_shelter(place, fence.shelter_roof((middle_of(place) - fence.x) * heading(@speed)), calm)
  }
}

// 1 for a wind that blows toward the east, and -1 for one that blows toward the west.
pub fn heading(speed: F32) -> F32 {
  if speed >= 0 { 1 } else { -1 }
}

pub fn Wind.air_at(self, x: F32) -> Air { @columns[place_at(x)] }

// The share of the wind that's stopped at a point. Where shelters overlap, the best one counts.
fn Wind.shelter_at(self, x: F32, y: F32) -> F32 {
  var best: F32 = 0
  for shelter in @shelters[place_at(x)] {
    best = max(best, shelter.calm * smoothstep(0, 0.6, shelter.roof - y))
  }

  best
}

// The wind is slower near the snow, and follows its slope there.
pub fn Wind.velocity_at(self, at: Vec2) -> Vec2 {
  air = @air_at(at.x)
  nearness = 1 / (1 + max(at.y - air.surface, 0))
  along = @speed * (1 - 0.45 * nearness) * (1 - @shelter_at(at.x, at.y))
  billow = sin(at.x * 0.33 - @time * 2.1 * heading(@speed) + at.y * 0.12)
  vec2(along, along * (air.slope * nearness + billow * 0.22 * (1 - nearness)))
}

// How hard the wind scours the snow at x, as the speed of an open wind that would do the same.
// A slope that faces the wind is scoured more.
pub fn Wind.scour_at(self, x: F32) -> F32 {
  air = @air_at(x)
  uphill = max(air.slope * heading(@speed), 0)
  @speed.abs() * ((1 - @shelter_at(x, air.surface)).abs() + uphill * 1.1)
}
