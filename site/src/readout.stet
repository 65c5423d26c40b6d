// The figures and sentences that the page shows, all taken at one moment.
import ./rules/flake { millimeters_deep }
import ./rules/road
import ./rules/snowpack { Grade, Place, Snowpack, grade_at_age }
import ./rules/verdict { Verdict, is_earned }
import ./sim/weather { Weather }
import ./sim/winter { Winter }

pub data Layer { key storm: Int, flakes: Int, grade: Grade }

pub data Slats { in_hand: Size, in_fences: Size, lost: Size, delivered: Size }

// Depths are in flakes. `layers` has the stripes at a cut's probe, from the ground up.
pub data Readout {
  is_over: Bool,
  is_practice: Bool,
  seconds_left: Int,
  is_road_closed: Bool,
  road_depth: Int,
  percent_open: Int,
  trucks: Int,
  weather: Text,
  forecast: Text,
  fences_left: Int,
  has_pull_to_undo: Bool,
  slats: Slats,
  blown_in: Int,
  airborne: Int,
  lying: Int,
  counted_out: Int,
  layers: List<Layer>?,
}

pub fn Readout.of(winter: Winter, probe: Place?) -> Readout {
  spec pack = winter.snow.pack
  claim result.is_over == (winter.seconds >= 600)
  claim result.is_practice == (winter.weather.seconds_calmed > 10)
  claim result.has_pull_to_undo == winter.has_pull_to_undo()
  claim result.percent_open == winter.percent_open() and result.trucks == winter.traffic.trips
  claim result.blown_in == result.airborne + result.lying + result.counted_out
  claim result.airborne == winter.snow.airborne.size
    and result.counted_out == winter.snow.counted_out
  claim result.lying == pack.columns.sum(column => column.depth)
  claim result.road_depth == road.deepest(pack)
  claim result.is_road_closed == (result.road_depth > road.limit)
  claim result.is_road_closed
    == any place in road.start..road.end { pack.depth(place) > road.limit }
  claim result.slats.in_hand + result.slats.in_fences + result.slats.lost
    == 24 + result.slats.delivered
  claim result.slats.in_hand == winter.slats_in_hand
    and result.slats.lost == winter.slats_lost
    and result.slats.delivered == winter.traffic.trips / 3
  claim (result.layers is none) == (probe is none)
  claim if probe is some(place) and result.layers is some(layers) {
    lists_stripes(layers, pack, place)
  }

  snow = winter.snow
  Readout {
    is_over: winter.is_over(),
    is_practice: winter.weather.is_practice(),
    seconds_left: winter.seconds_left(),
    is_road_closed: winter.is_road_closed(),
    road_depth: road.deepest(snow.pack),
    percent_open: winter.percent_open(),
    trucks: winter.traffic.trips,
    weather: describe(winter.weather, snow.pack.storm),
    forecast: "The next storm is due from the {source(winter.weather.timetable.forecast)}.",
    fences_left: winter.fences_left(),
    has_pull_to_undo: winter.has_pull_to_undo(),
    slats: Slats {
      in_hand: winter.slats_in_hand,
      in_fences: winter.slats_in_fences(),
      lost: winter.slats_lost,
      delivered: winter.traffic.slats_delivered(),
    },
    blown_in: snow.blown_in,
    airborne: snow.airborne.size,
    lying: snow.pack.lying,
    counted_out: snow.counted_out,
    layers: probe.map(place => layers_at(snow.pack, place)),
  }
}

// It goes by the percentage that's shown. Until the winter is over, only practice is certain.
fn Readout.verdict(self) -> Verdict? {
  claim (result is not none) == (@is_over or @is_practice)
  claim if result is some(given) { is_earned(given, @percent_open, @is_practice) }

  if @is_over or @is_practice { Verdict.of(@percent_open, @is_practice) } else { none }
}

// What the report announces, which is nothing until there's a verdict.
pub fn Readout.announcement(self) -> Text {
  words = @verdict()?.words() else return ""
  if not @is_over { return words }
  "The winter is over. The road was open for {@percent_open}% of it. "
    + "{@trucks.with_noun("truck", "trucks")} got through. {words}"
}

// Every stripe at `place` is listed in order, with its own storm, thickness and hardness.
spec fn lists_stripes(layers: [Layer], pack: Snowpack, place: Place) -> Bool {
  stripes = pack.columns[place].stripes
  layers.size == stripes.size and every k, stripe in stripes {
    layers[k].storm == stripe.storm
      and layers[k].flakes == stripe.flakes
      and layers[k].grade == grade_at_age(pack.storm - stripe.storm)
  }
}

fn layers_at(pack: Snowpack, place: Place) -> List<Layer> {
  claim lists_stripes(result, pack, place)

  // The list never misleads: its top is as hard as a landing flake finds it, and nothing that's
  // listed lower down is softer.
  claim result.last()?.grade == pack.top_grade(place)
  claim every k in 1..result.size { result[k - 1].grade.hardness >= result[k].grade.hardness }

  pack.columns[place].stripes.map(stripe => Layer {
    storm: stripe.storm,
    flakes: stripe.flakes,
    grade: grade_at_age(pack.storm - stripe.storm),
  })
}

fn describe(weather: Weather, storm: Int) -> Text {
  name = if weather.is_stormy { "Storm {storm}" } else { "Lull" }
  "{name}: {weather.speed.abs().to_fixed(0)} m/s from the {source(weather.speed)}"
}

fn source(speed: F32) -> Str {
  if speed >= 0 { "west" } else { "east" }
}

// One decimal shows every flake, so a depth that's over the limit never reads as equal to it.
pub fn centimeters(flakes: Int) -> Text {
  "{(F64(flakes) * F64(millimeters_deep) / 10).to_fixed(1)} cm"
}

expect centimeters(100) == "50.0 cm" and centimeters(101) == "50.5 cm"

pub fn clock_time(seconds: Int) -> Text { "{seconds / 60}:{(seconds % 60).zero_pad(2)}" }

expect [600, 582, 60, 9].map(clock_time) == ["10:00", "9:42", "1:00", "0:09"]
