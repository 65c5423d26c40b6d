// Returns how many storms began.
fn pass(edit weather: Weather, seconds: Int) -> Int {
  var storms = 0
  for _ in 0..seconds * 60 { storms += Int(weather.step(1.0 / 60.0)) }
  storms
}

test "storms and lulls take turns by themselves" {
  var weather = Weather(1)
  expect weather.is_stormy
  expect pass(edit weather, 10) == 0 and weather.is_stormy
  expect pass(edit weather, 15) == 0 and not weather.is_stormy
  expect pass(edit weather, 15) == 1 and weather.is_stormy
}

test "a gale that's raised in a lull is a new storm, and blows itself out" {
  var weather = Weather(1)
  _ = pass(edit weather, 22)
  weather.push(-500)
  expect pass(edit weather, 6) == 1 and -28 <= weather.speed < -27
  expect pass(edit weather, 6) == 0 and not weather.is_stormy
  expect pass(edit weather, 2) == 1 and weather.speed > 7  // This is the weather's own.
}

test "feeding a storm doesn't make it a new one, but turning it round does" {
  var weather = Weather(1)
  _ = pass(edit weather, 1)
  weather.push(10)
  expect pass(edit weather, 3) == 0
  weather.push(-50)
  expect pass(edit weather, 3) == 1
}

test "each storm comes as it was forecast, and most come from the west" {
  var weather = Weather(u32(each(1, 2000))), from_west = 0
  _ = pass(edit weather, 20)
  for _ in 0..100 {
    forecast = weather.timetable.forecast()
    while not weather.step(1.0 / 60.0) {}
    expect pass(edit weather, 10) == 0 and (weather.speed - forecast).abs() < 0.1
    from_west += Int(weather.speed > 0)
  }

  expect 60 < from_west < 95
}

// A drag that comes at a whole second, and adds `speed` to the wind.
data Drag { second: Int, speed: F32 }

// The weather at each step of a winter, with the number of the latest storm.
data Sample { weather: Weather, storm: Int }

fn record(seed: u32, drags: [Drag], seconds: Int) -> List<Sample> {
  var weather = Weather(seed), storm = 5, samples = List<Sample>()
  for step in 0..=seconds * 60 {
    samples.push(Sample { weather, storm })
    for drag in drags {
      if drag.second * 60 == step { weather.push(drag.speed) }
    }

    storm += Int(weather.step(1.0 / 60.0))
  }

  samples
}

// The storm's number, or none in a lull, and the wind to the nearest meter a second.
fn report_at(samples: [Sample], second: Int) -> (Int?, Int) {
  sample = samples[second * 60]
  storm = if sample.weather.is_stormy { some(sample.storm) } else { none }
  (storm, sample.weather.speed.round().to_int_clamped())
}

fn start_of(samples: [Sample], storm: Int) -> F64 {
  F64(samples.find_where(sample => sample.storm == storm) else panic("it never came")) / 60
}

test "with no drags, every step's forecast has the side of the next storm to be named" (seed: u32) {
  samples = record(seed, [], 650)
  var coming: F32? = none
  for step in reverse 1..samples.size {
    (earlier, later) = (samples[step - 1], samples[step])
    if later.storm > earlier.storm { coming = later.weather.speed }
    if step <= 600 * 60 {
      expect (step, some(heading(earlier.weather.timetable.forecast())))
        == (step, coming.map(heading))
    }
  }
}

test "nudges don't keep the storms away" {
  gap = each(20, 7)
  nudges = List.filled_by(15, k => Drag { second: 24 + k * gap, speed: 0.07 })
  (nudged, alone) = (record(1, nudges, 110), record(1, [], 110))
  for (storm, second, way) in [(6, 35, 1), (7, 71, 1), (8, 106, -1)] {
    expect report_at(nudged, second + 2).0 == storm and report_at(nudged, second + 2).1 * way > 0
    expect (start_of(nudged, storm) - F64(second)).abs() < 1
    expect (start_of(nudged, storm) - start_of(alone, storm)).abs() < 1
  }
}

test "feeding a young storm doesn't shorten it" {
  samples = record(1, [Drag { second: 1, speed: 3 }], 40)
  expect report_at(samples, 8) == (5, 16) and report_at(samples, 15) == (5, 13)
  expect report_at(samples, 18).0 == 5 and report_at(samples, 19).0 is none
  expect 34 < start_of(samples, 6) < 36
}

test "a gale that's raised in a lull is a storm of its own, and the next one comes on time" {
  samples = record(1, List.filled(5, Drag { second: 20, speed: -7 }), 44)
  expect report_at(samples, 27) == (6, -28) and report_at(samples, 32).0 is none
  expect 34 < start_of(samples, 7) < 36 and report_at(samples, 44) == (7, 16)
}

test "a gale that runs into the weather's next storm is the same storm" {
  samples = record(1, [Drag { second: 30, speed: 7 }], 75)
  expect 30 < start_of(samples, 6) < 32 and samples[37 * 60].weather.speed > 20
  expect report_at(samples, 46) == (6, 16) and 70 < start_of(samples, 7) < 72
}

// Each waits up to 15 seconds after the one before, and is anything from a nudge to a gale.
type Gestures = List<(u8, i8)> where it.size <= 12

fn drags_of(gestures: Gestures) -> List<Drag> {
  var second = 0, drags = List<Drag>()
  for (gap, size) in gestures {
    second += Int(gap % 16)
    drags.push(Drag { second, speed: F32(size) * F32(size).abs() / 256 })
  }

  drags
}

test "no drags change the forecast, or the wind once they've died away" (
  seed: u32,
  gestures: Gestures,
) {
  drags = drags_of(gestures)
  calm_from = (drags.last()?.second else 0) + 20
  (dragged, alone) = (record(seed, drags, calm_from + 60), record(seed, [], calm_from + 60))
  for step, sample in dragged {
    expect sample.weather.timetable.forecast() == alone[step].weather.timetable.forecast()
    if step >= calm_from * 60 {
      expect (sample.weather.speed - alone[step].weather.speed).abs() < 0.01
    }
  }
}

// Twelve of these drags can't take the strongest storm to the limit.
test "drags add up on top of the weather, until eight seconds after the last" (
  seed: u32,
  gestures: Gestures,
) {
  drags = drags_of(gestures).map(drag => Drag { ..drag, speed: drag.speed / 100 })
  seconds = (drags.last()?.second else 0) + 15
  (dragged, alone) = (record(seed, drags, seconds), record(seed, [], seconds))
  var sum: F32 = 0, felt: F32 = 0, last_drag = 0
  for step, sample in dragged {
    expect (sample.weather.speed - alone[step].weather.speed - felt).abs() < 0.001
    for drag in drags {
      if drag.second * 60 == step { (sum, last_drag) = (sum + drag.speed, step) }
    }

    if step + 1 - last_drag >= 8 * 60 { sum = 0 }
    felt += (sum - felt) * 0.9 / 60
  }
}

test "no drags take the wind past 28 m/s" (seed: u32, gestures: Gestures) {
  expect record(seed, drags_of(gestures), 200).all(sample => sample.weather.speed.abs() <= 28)
}

test "dragging past the limit stores nothing up, even when a storm takes the wind there" {
  way = each(1, -1)
  gale = [Drag { second: 1, speed: F32(way * 500) }, Drag { second: 2, speed: F32(way * -7) }]
  expect report_at(record(1, gale, 9), 9).1 == way * 21

  // The next storm adds 13 m/s to this gale, at about 34 seconds.
  overtaken = [Drag { second: 30, speed: 25 }, Drag { second: 36, speed: -7 }]
  expect report_at(record(1, overtaken, 43), 43) == (6, 21)
}

test "a gale that's kept up through a storm is as strong after it as before" {
  nudges = List.filled_by(5, k => Drag { second: 36 + k * 5, speed: 0.07 })
  samples = record(1, [Drag { second: 30, speed: 25 }] + nudges, 63)
  expect report_at(samples, 45) == (6, 28) and report_at(samples, 63) == (6, 28)
}

fn practice_from(samples: [Sample]) -> Int? {
  step = try samples.find_where(sample => sample.weather.is_practice())
  expect samples[step..].all(sample => sample.weather.is_practice())
  (step + 30) / 60
}

fn presses(seconds: [Int], speed: F32) -> List<Drag> {
  seconds.map(second => Drag { second, speed })
}

test "ten seconds of calming make a winter practice, even when they're in different storms" {
  expect practice_from(record(1, presses([1], -7), 120)) is none
  expect practice_from(record(1, presses([1, 40], -7), 120)) == 42
}

test "a drag only counts as calming if it's of more than 1 m/s" {
  expect practice_from(record(1, presses([1, 40], -1), 120)) is none
  expect practice_from(record(1, presses([1, 40], -1.01), 120)) == 42

  // It's their sum that counts, which passes 1 m/s at the second of these.
  expect practice_from(record(1, presses([1, 3, 9], -0.6), 120)) == 13
}

test "feeding storms and blowing in lulls never make a winter practice" {
  drags = presses([1, 40], 7) + presses([17, 20, 25, 56, 60], -7)
  expect practice_from(record(1, drags, 120)) is none
}

test "a storm from the east is calmed by a drag toward the east" {
  expect practice_from(record(1, presses([107, 112], 7), 130)) == 117
  expect practice_from(record(1, presses([107, 112], -7), 130)) is none
}

test "a lull's drag counts from when a storm comes against it, even if the wind stays light" {
  samples = record(1, presses([33], -14) + presses([39], 0.1), 60)
  expect practice_from(samples) == 44 and report_at(samples, 44).0 is none
}
