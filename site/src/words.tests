import ./sim/weather { Weather }
import ./sim/winter { Winter }

test "a lull isn't reported as a storm" {
  set_time_limit(5m)
  var winter = Winter(1)
  for _ in 0..250 { winter.step(0.1) }
  expect for_weather(Readout.of(winter, none)) == "Lull: 3 m/s from the west"
}

test "a winter that's begun while paused is reported as the storm that it opens in" {
  expect for_weather(Readout.of(Winter(1), none)) == "Storm 5: 12 m/s from the west"
}

test "the forecast is of the next storm, and not of the wind that's blowing" {
  set_time_limit(5m)
  seed = List.filled_by(100, k => u32(k)).first_where(turns_east) else panic("no storm is easterly")
  var winter = Winter(seed)
  while winter.weather.timetable.forecast() > 0 { winter.step(0.1) }
  readout = Readout.of(winter, none)
  expect for_weather(readout).ends_with("from the west")
  expect for_forecast(readout) == "The next storm is due from the east."
}

// Whether the third storm of this seed's winter comes from the east.
fn turns_east(seed: u32) -> Bool {
  var weather = Weather(seed)
  for _ in 0..360 { _ = weather.step(0.1) }
  weather.timetable.forecast() < 0
}

test "a medal waits for the winter's end, and a practice winter gets none even at 100%" {
  playing = Readout { ..Readout.of(Winter(1), none), trucks: 1 }
  opening = "The winter is over. The road was open for 100% of it. 1 truck got through."
  expect for_ending(playing) == ""
  expect for_ending(Readout { ..playing, is_over: true }) == "{opening} Gold medal."
  expect for_ending(Readout { ..playing, is_over: true, is_practice: true })
    == "{opening} Practice: you calmed the storms."
}

test "in the last moments of a lull, the forecast is still of the storm that's about to come" {
  set_time_limit(10m)
  var winter = Winter(1)
  for (second, name, side, next) in [
    (70.1, "Lull", "west", "west"),
    (72.0, "Storm 7", "west", "east"),
    (104.6, "Lull", "east", "east"),
    (106.0, "Storm 8", "east", "west"),
  ] {
    while winter.seconds < second { winter.step(1.0 / 60.0) }
    readout = Readout.of(winter, none)
    expect for_weather(readout).starts_with("{name}:") and for_weather(readout).ends_with(side)
    expect for_forecast(readout) == "The next storm is due from the {next}."
  }
}

test "each medal begins at its own percentage, and says what the next one takes" {
  (least, most, words) = each(
    (0, 69, "No medal: bronze takes 70%."),
    (70, 79, "Bronze medal: silver takes 80%."),
    (80, 89, "Silver medal: gold takes 90%."),
    (90, 100, "Gold medal."),
  )
  for percent in least..=most {
    expect for_verdict(Verdict.of(percent, false)) == words
    expect for_verdict(Verdict.of(percent, true)) == "Practice: you calmed the storms."
  }
}
