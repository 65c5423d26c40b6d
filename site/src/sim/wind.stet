// The wind over the field, and the sheltered air behind fences, drifts and houses.
import shading { Vec2, sin, smoothstep, vec2 }
import ../rules/flake { column_width, meters_deep, middle_of, place_at }
import ../rules/road
import ../rules/snowpack { Snowpack, column_count }
import ./fence { Fence }

// The wind leaves a drift's crest, and comes down behind it at this slope.
const lee_slope: F32 = 0.24
const lee_calm: F32 = 0.75

// The houses along the road slow the wind, which is why snow drops there if nothing else stops it.
const village_calm: F32 = 0.88

// The air over one column. It's slowed by the share `calm`, from the snow's surface up to `roof`.
pub data Air { surface: F32, slope: F32, roof: F32, calm: F32 = 0 }

// The share of the wind that's stopped at height y.
pub fn Air.shelter(self, y: F32) -> F32 { @calm * smoothstep(0, 0.6, @roof - y) }

// Where two shelters overlap, the shallower counts for less.
fn Air.add_shelter(edit self, roof: F32, calm: F32) {
  (had, added) = (@roof - @surface, roof - @surface)
  if added <= 0 or calm <= 0 { return }
  @calm = max(@calm * had, calm * added) / max(had, added)
  @roof = max(@roof, roof)
}

// `speed` is the open wind's, in meters a second, and is positive when it blows toward the east.
pub type Wind { pub readonly speed: F32, pub readonly time: F32, pub readonly columns: List<Air> }
  where columns.size == column_count

pub fn Wind.new(speed: F32, time: F32, pack: Snowpack, fences: [Fence]) -> Wind {
  var columns = List.filled_by(column_count, place => open_air(pack, place))
  shelter_behind_drifts(edit columns, speed)
  shelter_by_village(edit columns)
  for fence in fences { shelter_by_fence(edit columns, fence, speed) }
  Wind { speed, time, columns }
}

fn open_air(pack: Snowpack, place: snowpack.Place) -> Air {
  surface = meters_deep(pack.depth(place))
  (west, east) = (max(place - 4, 0), min(place + 4, column_count - 1))
  rise = meters_deep(pack.depth(east) - pack.depth(west))
  Air { surface, slope: rise / (F32(east - west) * column_width), roof: surface }
}

fn shelter_behind_drifts(edit columns: [Air], speed: F32) {
  var roof: F32 = 0
  for k in 0..columns.size {
    edit air = columns[if speed >= 0 { k } else { columns.size - 1 - k }]
    roof = max(air.surface, roof - lee_slope * column_width)
    air.add_shelter(roof, lee_calm)
  }
}

fn shelter_by_village(edit columns: [Air]) {
  middle = middle_of((road.start + road.end) / 2)
  for place, edit air in columns {
    air.add_shelter(2.6 * smoothstep(7, 2, (middle_of(place) - middle).abs()), village_calm)
  }
}

fn shelter_by_fence(edit columns: [Air], fence: Fence, speed: F32) {
  calm = fence.calm(columns[place_at(fence.x)].surface)
  for place, edit air in columns {
    air.add_shelter(fence.shelter_roof((middle_of(place) - fence.x) * heading(speed)), calm)
  }
}

// 1 for a wind that blows toward the east, and -1 for one that blows toward the west.
pub fn heading(speed: F32) -> F32 {
  if speed >= 0 { 1 } else { -1 }
}

pub fn Wind.air_at(self, x: F32) -> Air { @columns[place_at(x)] }

// The wind is slower near the snow, and follows its slope there.
pub fn Wind.velocity_at(self, at: Vec2) -> Vec2 {
  air = @air_at(at.x)
  nearness = 1 / (1 + max(at.y - air.surface, 0))
  along = @speed * (1 - 0.45 * nearness) * (1 - air.shelter(at.y))
  billow = sin(at.x * 0.33 - @time * 2.1 * heading(@speed) + at.y * 0.12)
  vec2(along, along * (air.slope * nearness + billow * 0.22 * (1 - nearness)))
}

// How hard the wind scours the snow at x, as the speed of an open wind that would do the same.
// A slope that faces the wind is scoured more.
pub fn Wind.scour_at(self, x: F32) -> F32 {
  air = @air_at(x)
  uphill = max(air.slope * heading(@speed), 0)
  @speed.abs() * ((1 - air.shelter(air.surface)).abs() + uphill * 1.1)
}
