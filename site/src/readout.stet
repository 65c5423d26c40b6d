// The figures that the page shows, all taken at one moment.
import ./rules/road
import ./rules/snowpack { Grade, Place, Snowpack, grade_at_age }
import ./rules/verdict { Verdict, is_earned }
import ./sim/winter { Winter }

pub data Layer { key storm: Int, flakes: Int, grade: Grade }

pub data Slats { in_hand: Size, in_fences: Size, lost: Size, delivered: Size }

// Depths are in flakes, and speeds are in meters a second toward the east. `layers` has the stripes
// at a cut's probe, from the ground up.
pub data Readout {
  is_over: Bool,
  is_practice: Bool,
  seconds_left: Int,
  is_road_closed: Bool,
  road_depth: Int,
  percent_open: Int,
  trucks: Int,
  is_stormy: Bool,
  storm: Int,
  wind_speed: F32,
  forecast_speed: F32,
  fences_left: Int,
  has_pull_to_undo: Bool,
  slats: Slats,
  blown_in: Int,
  airborne: Int,
  lying: Int,
  counted_out: Int,
  layers: List<Layer>?,
}

pub fn Readout.of(winter: Winter, probe: Place?) -> Readout {
  spec pack = winter.snow.pack
  claim result.is_over == (winter.seconds >= 600)
  claim result.is_practice == (winter.weather.seconds_calmed > 10)
  claim result.has_pull_to_undo == winter.has_pull_to_undo()
  claim result.percent_open == winter.percent_open() and result.trucks == winter.traffic.trips
  claim result.blown_in == result.airborne + result.lying + result.counted_out
  claim result.airborne == winter.snow.airborne.size
    and result.counted_out == winter.snow.counted_out
  claim result.lying == pack.columns.sum(column => column.depth)
  claim result.road_depth == road.deepest(pack)
  claim result.is_road_closed == (result.road_depth > road.limit)
  claim result.is_road_closed
    == any place in road.start..road.end { pack.depth(place) > road.limit }
  claim result.slats.in_hand + result.slats.in_fences + result.slats.lost
    == 24 + result.slats.delivered
  claim result.slats.in_hand == winter.stock.in_hand
    and result.slats.lost == winter.stock.lost
    and result.slats.delivered == winter.traffic.trips / 3
  claim (result.layers is none) == (probe is none)
  claim if probe is some(place) and result.layers is some(layers) {
    lists_stripes(layers, pack, place)
  }

  snow = winter.snow
  Readout {
    is_over: winter.is_over(),
    is_practice: winter.weather.is_practice(),
    seconds_left: winter.seconds_left(),
    is_road_closed: winter.is_road_closed(),
    road_depth: road.deepest(snow.pack),
    percent_open: winter.percent_open(),
    trucks: winter.traffic.trips,
    is_stormy: winter.weather.is_stormy,
    storm: snow.pack.storm,
    wind_speed: winter.weather.speed,
    forecast_speed: winter.weather.timetable.forecast(),
    fences_left: winter.fences_left(),
    has_pull_to_undo: winter.has_pull_to_undo(),
    slats: Slats {
      in_hand: winter.stock.in_hand,
      in_fences: winter.slats_in_fences(),
      lost: winter.stock.lost,
      delivered: winter.traffic.slats_delivered(),
    },
    blown_in: snow.blown_in,
    airborne: snow.airborne.size,
    lying: snow.pack.lying,
    counted_out: snow.counted_out,
    layers: probe.map(place => layers_at(snow.pack, place)),
  }
}

// It goes by the percentage that's shown. Until the winter is over, only practice is certain.
pub fn Readout.verdict(self) -> Verdict? {
  claim (result is not none) == (@is_over or @is_practice)
  claim if result is some(given) { is_earned(given, @percent_open, @is_practice) }

  if @is_over or @is_practice { Verdict.of(@percent_open, @is_practice) } else { none }
}

// Every stripe at `place` is listed in order, with its own storm, thickness and hardness.
spec fn lists_stripes(layers: [Layer], pack: Snowpack, place: Place) -> Bool {
  stripes = pack.columns[place].stripes
  layers.size == stripes.size and every k, stripe in stripes {
    layers[k].storm == stripe.storm
      and layers[k].flakes == stripe.flakes
      and layers[k].grade == grade_at_age(pack.storm - stripe.storm)
  }
}

fn layers_at(pack: Snowpack, place: Place) -> List<Layer> {
  claim lists_stripes(result, pack, place)

  // The list never misleads: its top is as hard as a landing flake finds it, and nothing that's
  // listed lower down is softer.
  claim result.last()?.grade == pack.top_grade(place)
  claim every k in 1..result.size { result[k - 1].grade.hardness >= result[k].grade.hardness }

  pack.columns[place].stripes.map(stripe => Layer {
    storm: stripe.storm,
    flakes: stripe.flakes,
    grade: grade_at_age(pack.storm - stripe.storm),
  })
}
