import shading { Vec2, vec2 }
import ../counts { Flakes }
import ../rules/flake { Flake }
import ./drifts { lay_snow }

fn pass(edit winter: Winter, seconds: Int) {
  for _ in 0..seconds * 60 { winter.step(1.0 / 60.0) }
}

// The first winter, with its clock put forward, which saves flying ten minutes of flakes.
pub fn ending_in(seconds: F64) -> Winter { Winter { ..Winter(1), seconds: 600 - seconds } }

// Heaps up or digs out the column under x, and then lets the wind see it.
fn level_snow(edit winter: Winter, x: F32, flakes: Int) {
  var pack = copy winter.snow.pack
  place = flake.place_at(x)
  while pack.depth(place) < flakes { pack.add(place) }
  while pack.depth(place) > flakes { pack.remove_top(place) }
  winter.wind = Wind(winter.weather.speed, 0, pack, winter.fences)
}

test "each storm leaves one more stripe in a fence's drift" {
  set_time_limit(5m)
  var winter = Winter(1)
  pass(edit winter, 50)
  expect winter.snow.pack.columns[140].stripes.map(stripe => Int(stripe.storm))
    == [1, 2, 3, 4, 5, 6]
}

test "a full gale closes an unfenced road" {
  set_time_limit(5m)
  var winter = Winter(1)
  expect winter.pull_up_fence(13) is not none
  for _ in 0..3 {
    winter.push_wind(50)
    pass(edit winter, 6)
  }

  expect winter.is_road_closed()
}

test "the gate and the score follow the road" {
  var winter = Winter(1)
  pass(edit winter, 3)
  expect winter.gate_lowered == 0 and winter.percent_open() == 100
  for place in road.start..road.end { lay_snow(edit winter.snow, place, 200) }
  winter.step(0.001)
  expect winter.gate_lowered > 0 and winter.percent_open() == 99
  pass(edit winter, 4)
  expect winter.gate_lowered == 1 and winter.percent_open() == 42

  for place in road.start..road.end {
    while winter.snow.pack.depth(place) > 0 {
      winter.snow.plough(place, Flake { at: vec2(60, 9), velocity: Vec2.zero(), weight: 0 })
    }
  }

  pass(edit winter, 2)
  expect winter.gate_lowered == 0 and winter.percent_open() == 55
}

test "left alone, a winter runs for ten minutes, and then stops where it is" {
  set_time_limit(20m)
  var winter = Winter(1)
  pass(edit winter, 599)
  expect winter.snow.blown_in < 372_665 and winter.seconds_left() == 1 and not winter.is_over()
  pass(edit winter, 1)
  at_end = Flakes { airborne: 2_736, lying: 163_484, counted_out: 206_445, blown_in: 372_665 }
  expect Flakes.of(winter) == at_end and winter.percent_open() == 63
  expect winter.snow.pack.storm == 21 and not winter.weather.is_stormy and winter.is_over()

  pass(edit winter, 60)
  expect Flakes.of(winter) == at_end and winter.percent_open() == 63
}

test "a finished winter takes no fence and no wind, and gives up no fence" {
  var winter = ending_in(0)
  for x in [20, 13, 31, -3] {
    expect winter.set_fence(winter.plan_fence(F32(x), 2, 0)) fails Refusal.winter_over
    expect winter.pull_up_fence(F32(x)) fails Refusal.winter_over
  }

  winter.push_wind(-20)
  expect winter == ending_in(0)
}

test "the time that's left is rounded up to a second" {
  expect [600, 599.99, 581.5, 1, 0.01, 0].map(left => ending_in(left).seconds_left())
    == [600, 600, 582, 1, 1, 0]
}

test "every third truck delivers a slat" {
  set_time_limit(5m)
  var winter = Winter(1)
  for (seconds, trucks, in_hand) in [(35, 2, 12), (10, 3, 13), (50, 6, 14)] {
    pass(edit winter, seconds)
    expect (winter.traffic.trips, winter.stock.in_hand) == (trucks, in_hand)
  }
}
