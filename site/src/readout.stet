// The figures and sentences that the page shows, all taken at one moment.
import ./rules/flake { millimeters_deep }
import ./rules/road
import ./rules/snowpack { Grade, Place, Snowpack, grade_at_age }
import ./sim/weather { Weather }
import ./sim/winter { Winter }

pub data Layer { key storm: Int, flakes: Int, grade: Grade }

// Depths are in flakes. `layers` has the stripes at a cut's probe, from the ground up.
pub data Readout {
  is_road_closed: Bool,
  road_depth: Int,
  percent_open: Int,
  weather: Text,
  forecast: Text,
  fences_left: Int,
  blown_in: Int,
  airborne: Int,
  lying: Int,
  counted_out: Int,
  layers: List<Layer>?,
}

pub fn Readout.of(winter: Winter, probe: Place?) -> Readout {
  claim result.blown_in == result.airborne + result.lying + result.counted_out
  claim result.is_road_closed == (result.road_depth > road.limit)
  claim result.is_road_closed
    == any place in road.start..road.end { winter.snow.pack.depth(place) > road.limit }

  snow = winter.snow
  Readout {
    is_road_closed: winter.is_road_closed(),
    road_depth: road.deepest(snow.pack),
    percent_open: winter.percent_open(),
    weather: describe(winter.weather, snow.pack.storm),
    forecast: "The next storm is due from the {source(winter.weather.forecast)}.",
    fences_left: winter.fences_left(),
    blown_in: snow.blown_in,
    airborne: snow.airborne.size,
    lying: snow.pack.lying,
    counted_out: snow.counted_out,
    layers: probe.map(place => layers_at(snow.pack, place)),
  }
}

fn layers_at(pack: Snowpack, place: Place) -> List<Layer> {
  claim result.size == pack.columns[place].stripes.size
  claim every k, stripe in pack.columns[place].stripes {
    result[k].storm == stripe.storm and result[k].flakes == stripe.flakes
  }

  pack.columns[place].stripes.map(stripe => Layer {
    storm: stripe.storm,
    flakes: stripe.flakes,
    grade: grade_at_age(pack.storm - stripe.storm),
  })
}

fn describe(weather: Weather, storm: Int) -> Text {
  name = if weather.is_stormy { "Storm {storm}" } else { "Lull" }
  "{name}: {weather.speed.abs().to_fixed(0)} m/s from the {source(weather.speed)}"
}

fn source(speed: F32) -> Str {
  if speed >= 0 { "west" } else { "east" }
}

// One decimal shows every flake, so a depth that's over the limit never reads as equal to it.
pub fn centimeters(flakes: Int) -> Text {
  "{(F64(flakes) * F64(millimeters_deep) / 10).to_fixed(1)} cm"
}

expect centimeters(100) == "50.0 cm" and centimeters(101) == "50.5 cm"
