test "a deep drift is listed from ice at the bottom to powder on top" {
  var pack = Snowpack()
  for storm in 1..=9 {
    if storm > 1 { pack.begin_storm() }
    if storm == 3 or storm == 6 { continue }  // A storm that leaves nothing still ages the rest.
    for _ in 0..storm { pack.add(7) }
  }

  expect layers_at(pack, 7).map(layer => "{layer.storm}: {layer.flakes} {layer.grade.name}")
    == ["1: 1 ice", "2: 2 ice", "4: 4 ice", "5: 5 slab", "7: 7 slab", "8: 8 crust", "9: 9 powder"]
  expect layers_at(pack, 8).is_empty()
}

test "a lull isn't reported as a storm" {
  var weather = Weather(1)
  for _ in 0..250 { _ = weather.step(0.1) }
  expect describe(weather, 5) == "Lull: 3 m/s from the west"
}

test "a winter that's begun while paused is reported as the storm that it opens in" {
  expect Readout.of(Winter(1), none).weather == "Storm 5: 12 m/s from the west"
}

test "the forecast is of the next storm, and not of the wind that's blowing" {
  set_time_limit(5m)
  seed = List.filled_by(100, k => u32(k)).first_where(turns_east) else panic("no storm is easterly")
  var winter = Winter(seed)
  while winter.weather.timetable.forecast > 0 { winter.step(0.1) }
  readout = Readout.of(winter, none)
  expect readout.weather.ends_with("from the west")
  expect readout.forecast == "The next storm is due from the east."
}

// Whether the third storm of this seed's winter comes from the east.
fn turns_east(seed: u32) -> Bool {
  var weather = Weather(seed)
  for _ in 0..360 { _ = weather.step(0.1) }
  weather.timetable.forecast < 0
}

test "a medal waits for the winter's end, and a practice winter gets none even at 100%" {
  playing = Readout { ..Readout.of(Winter(1), none), trucks: 1 }
  opening = "The winter is over. The road was open for 100% of it. 1 truck got through."
  expect playing.announcement() == ""
  expect Readout { ..playing, is_over: true }.announcement() == "{opening} Gold medal."
  expect Readout { ..playing, is_over: true, is_practice: true }.announcement()
    == "{opening} Practice: you calmed the storms."
}

test "in the last moments of a lull, the forecast is still of the storm that's about to come" {
  set_time_limit(10m)
  var winter = Winter(1)
  for (second, name, side, next) in [
    (70.1, "Lull", "west", "west"),
    (72.0, "Storm 7", "west", "east"),
    (104.6, "Lull", "east", "east"),
    (106.0, "Storm 8", "east", "west"),
  ] {
    while winter.seconds < second { winter.step(1.0 / 60.0) }
    readout = Readout.of(winter, none)
    expect readout.weather.starts_with("{name}:") and readout.weather.ends_with(side)
    expect readout.forecast == "The next storm is due from the {next}."
  }
}
