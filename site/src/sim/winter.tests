import shading { Vec2, vec2 }
import ../counts { Flakes, Slats }
import ../rules/flake { Flake }
import ../words
import ./drifts { lay_snow }

fn pass(edit winter: Winter, seconds: Int) {
  for _ in 0..seconds * 60 { winter.step(1.0 / 60.0) }
}

test "a fence is refused on the road, off the field, beside another, and when none are left" {
  var winter = Winter(1)
  expect winter.set_fence(winter.plan_fence(31, 2, 0.2)) fails Refusal.on_the_road
  expect winter.set_fence(winter.plan_fence(-3, 2, 0.2)) fails Refusal.off_the_field
  for k in 0..winter.fences_left() { winter.set_fence(winter.plan_fence(F32(18 + k), 2, 0.6)) }
  expect winter.set_fence(winter.plan_fence(17.5, 2, 0.2)) fails Refusal.too_close
  expect winter.set_fence(winter.plan_fence(40, 2, 0.2)) fails Refusal.none_left
  expect winter.pull_up_fence(40) is none
  expect winter.pull_up_fence(17.8) is not none
  winter.set_fence(winter.plan_fence(40, 2, 0.6))
  expect winter.fences.size == 6  // Five are standing, and one was buried in the autumn.
}

test "a low fence is buried by its own drift, which frees another" {
  set_time_limit(5m)
  var winter = Winter(1)
  expect winter.pull_up_fence(13) is not none
  winter.set_fence(winter.plan_fence(9, 1, 0.12))
  expect winter.fences_left() == 4
  pass(edit winter, 55)
  expect winter.fences_left() == 5
  expect winter.pull_up_fence(20) is none and winter.pull_up_fence(9) is none
}

test "each storm leaves one more stripe in a fence's drift" {
  set_time_limit(5m)
  var winter = Winter(1)
  pass(edit winter, 50)
  expect winter.snow.pack.columns[140].stripes.map(stripe => Int(stripe.storm))
    == [1, 2, 3, 4, 5, 6]
}

test "a full gale closes an unfenced road" {
  set_time_limit(5m)
  var winter = Winter(1)
  expect winter.pull_up_fence(13) is not none
  for _ in 0..3 {
    winter.push_wind(50)
    pass(edit winter, 6)
  }

  expect winter.is_road_closed()
}

test "a fence is refused on a drift that's over four meters deep" {
  var winter = Winter(1)
  lay_snow(edit winter.snow, 200, 820)
  winter.step(0.01)
  expect winter.refusal_at(20.05) == :too_deep
}

test "a fence can be set on a drift that's just under four meters deep" {
  var winter = Winter(1)
  missing = 799 - winter.snow.pack.depth(200)
  lay_snow(edit winter.snow, 200, missing)
  winter.step(0.01)
  expect winter.refusal_at(20.05) is none
}

test "pulling up a fence leaves those that were set before and after it" {
  var winter = Winter(1)
  winter.set_fence(winter.plan_fence(20, 2, 0))
  expect winter.pull_up_fence(13) is not none and winter.fences.map(fence => fence.x) == [6, 20]
}

test "of two fences that are within reach, the nearer is pulled up" {
  var winter = Winter(1)
  for x in each([18, 19], [19, 18]) { winter.set_fence(winter.plan_fence(F32(x), 1, 0)) }
  (tapped, left) = each((18.15, 19), (18.85, 18))
  expect winter.pull_up_fence(F32(tapped)) is not none
  expect winter.fences.map(fence => fence.x) == [6, 13, F32(left)]
}

test "a fence can be set right up to the verges and the edges" {
  (x, refusal) = each(
    (0.99, some(Refusal.off_the_field)),
    (1.0, none),
    (26.79, none),
    (26.81, some(Refusal.on_the_road)),
    (35.19, some(Refusal.on_the_road)),
    (35.21, none),
    (47.0, none),
    (47.01, some(Refusal.off_the_field)),
  )
  expect Winter(1).refusal_at(F32(x)) == refusal
}

test "a fence can stand over a buried one, and is the one that's pulled up" {
  var winter = Winter(1)
  winter.set_fence(winter.plan_fence(6, 2, 0))
  expect winter.fences[2].foot == flake.meters_deep(winter.snow.pack.depth(60))
  expect winter.pull_up_fence(6) is not none and winter.fences == autumn.fences
}

test "the gate and the score follow the road" {
  var winter = Winter(1)
  pass(edit winter, 3)
  expect winter.gate_lowered == 0 and winter.percent_open() == 100
  for place in road.start..road.end { lay_snow(edit winter.snow, place, 200) }
  winter.step(0.001)
  expect winter.gate_lowered > 0 and winter.percent_open() == 99
  pass(edit winter, 4)
  expect winter.gate_lowered == 1 and winter.percent_open() == 42

  for place in road.start..road.end {
    while winter.snow.pack.depth(place) > 0 {
      winter.snow.plough(place, Flake { at: vec2(60, 9), velocity: Vec2.zero(), weight: 0 })
    }
  }

  pass(edit winter, 2)
  expect winter.gate_lowered == 0 and winter.percent_open() == 55
}

test "left alone, a winter runs for ten minutes, and then stops where it is" {
  set_time_limit(20m)
  var winter = Winter(1)
  pass(edit winter, 599)
  expect winter.snow.blown_in < 372_665 and winter.seconds_left() == 1 and not winter.is_over()
  pass(edit winter, 1)
  at_end = Flakes { airborne: 2_736, lying: 163_484, counted_out: 206_445, blown_in: 372_665 }
  expect Flakes.of(winter) == at_end and winter.percent_open() == 63
  expect winter.snow.pack.storm == 21 and not winter.weather.is_stormy and winter.is_over()

  pass(edit winter, 60)
  expect Flakes.of(winter) == at_end and winter.percent_open() == 63
}

// The first winter, with its clock put forward, which saves flying ten minutes of flakes.
pub fn ending_in(seconds: F64) -> Winter { Winter { ..Winter(1), seconds: 600 - seconds } }

test "a finished winter takes no fence and no wind, and gives up no fence" {
  var winter = ending_in(0)
  for x in [20, 13, 31, -3] {
    expect winter.set_fence(winter.plan_fence(F32(x), 2, 0)) fails Refusal.winter_over
    expect winter.pull_up_fence(F32(x)) fails Refusal.winter_over
  }

  winter.push_wind(-20)
  expect winter == ending_in(0)
}

test "the time that's left is rounded up to a second" {
  expect [600, 599.99, 581.5, 1, 0.01, 0].map(left => ending_in(left).seconds_left())
    == [600, 600, 582, 1, 1, 0]
}

test "a fence takes its slats from the hand, and is refused if there are too few" {
  var winter = Winter(1)
  expect Slats.of(winter) == Slats { in_hand: 12, in_fences: 12 }
  expect winter.set_fence(winter.plan_fence(20, 4, 0)) fails Refusal.too_few_slats(17, 12)
  expect winter.set_fence(winter.plan_fence(20, 3, 0)) fails Refusal.too_few_slats(13, 12)
  expect winter.set_fence(winter.plan_fence(31, 4, 0)) fails Refusal.on_the_road
  expect winter == Winter(1)

  winter.set_fence(winter.plan_fence(20, 4, 0.12))
  expect Slats.of(winter) == Slats { in_hand: 0, in_fences: 24 }
  expect winter.pull_up_fence(20) == Salvage { back: 12, lost: 0 }
  expect Winter { ..winter, last_pull: none } == Winter(1)
}

test "the deeper a fence stands in its drift, the fewer of its slats come back" {
  set_time_limit(5m)
  (seconds, back, lost) = each((0, 4, 3), (30, 2, 5))
  var winter = Winter(1)
  pass(edit winter, seconds)
  expect winter.pull_up_fence(13).map(words.for_salvage)
    == "{back} slats back, {lost} lost in the snow."
  expect Slats.of(winter) == Slats { in_hand: 12 + back, in_fences: 5, lost }
}

test "every third truck delivers a slat" {
  set_time_limit(5m)
  var winter = Winter(1)
  for (seconds, trucks, in_hand) in [(35, 2, 12), (10, 3, 13), (50, 6, 14)] {
    pass(edit winter, seconds)
    expect (winter.traffic.trips, winter.stock.in_hand) == (trucks, in_hand)
  }
}

// Heaps up or digs out the column under x, and then lets the wind see it.
fn level_snow(edit winter: Winter, x: F32, flakes: Int) {
  var pack = copy winter.snow.pack
  place = flake.place_at(x)
  while pack.depth(place) < flakes { pack.add(place) }
  while pack.depth(place) > flakes { pack.remove_top(place) }
  winter.wind = Wind(winter.weather.speed, 0, pack, winter.fences)
}

test "a buried fence keeps its slats, and can be pulled up once it's uncovered" {
  var winter = Winter(1)
  level_snow(edit winter, 6, 300)  // This is level with its top.
  expect winter.pull_up_fence(6) is none
  expect Slats.of(winter) == Slats { in_hand: 12, in_fences: 12 }
  level_snow(edit winter, 6, 299)
  expect winter.pull_up_fence(6).map(words.for_salvage) == "1 slat back, 4 lost in the snow."
  expect Slats.of(winter) == Slats { in_hand: 13, in_fences: 7, lost: 4 }
  expect winter.fences.map(fence => fence.x) == [13]
}

test "a fence whose top is level with the snow is buried, whatever it was set on" {
  set_time_limit(5m)
  var winter = Winter(1)
  for footing in 0..100 {
    level_snow(edit winter, 20, footing)
    fence = winter.plan_fence(20, 1, 0.6)
    level_snow(edit winter, 20, footing + 200)
    expect not winter.is_standing(fence)
  }
}

test "a pull that's undone at once leaves the winter as it was, with its fences in order" {
  var winter = Winter(1)
  expect winter.undo_pull() fails Refusal.nothing_to_undo
  winter.set_fence(winter.plan_fence(20, 2.5, 0.24))
  expect winter.undo_pull() fails Refusal.nothing_to_undo

  before = copy winter
  expect winter.pull_up_fence(each(13, 20)) is not none
  winter.undo_pull()
  expect winter == before
  expect winter.undo_pull() fails Refusal.nothing_to_undo
}

test "an undo takes back the slats of the pull, though the snow has since gone down" {
  set_time_limit(5m)
  var winter = Winter(1)
  pass(edit winter, 36)
  expect winter.wind.air_at(13).surface.to_fixed(1) == "2.2"
  expect winter.pull_up_fence(13).map(words.for_salvage) == "2 slats back, 5 lost in the snow."
  pass(edit winter, 8)
  expect winter.wind.air_at(13).surface.to_fixed(1) == "1.3"
  expect Slats.of(winter) == Slats { in_hand: 15, in_fences: 5, lost: 5, delivered: 1 }

  snow = copy winter.snow
  winter.undo_pull()
  expect Slats.of(winter) == Slats { in_hand: 13, in_fences: 12, delivered: 1 }
  expect winter.snow == snow
  expect winter.fences == autumn.fences and winter.fences[1].top() == 3
  expect winter.pull_up_fence(13).map(words.for_salvage) == "4 slats back, 3 lost in the snow."
}

test "a pull can be undone until its tenth second is up" {
  set_time_limit(5m)
  var winter = Winter(1)
  expect winter.pull_up_fence(13) is not none
  for _ in 0..599 { winter.step(1.0 / 60.0) }
  var in_time = copy winter
  in_time.undo_pull()
  expect in_time.stock.lost == 0

  winter.step(1.0 / 60.0)
  expect winter.undo_pull() fails Refusal.nothing_to_undo
  expect winter.stock.lost == 3
}

fn expect_no_undo(edit winter: Winter, reason: Str) {
  before = copy winter
  winter.undo_pull() catch refusal {
    expect words.for_refusal(refusal) == reason and winter == before
    return
  }

  panic("the pull was undone")
}

test "an undo is refused within 90 cm of a new fence, and no further off" {
  var winter = Winter(1)
  expect winter.pull_up_fence(13) is not none
  (x, is_near) = each((12.09, false), (12.11, true), (13.89, true), (13.91, false))
  winter.set_fence(winter.plan_fence(F32(x), 1, 0.6))
  if is_near {
    expect_no_undo(edit winter, "That's too near another fence.")
  }

  if not is_near { winter.undo_pull() }
}

test "an undo is refused while its slats are spent, and works once a truck has made them up" {
  set_time_limit(5m)
  var winter = Winter(1)
  pass(edit winter, 36)
  expect winter.pull_up_fence(13) == Salvage { back: 2, lost: 5 }
  winter.set_fence(winter.plan_fence(44, 3, 0))
  expect_no_undo(edit winter, "Putting it back takes 2 slats, and you have 1.")
  pass(edit winter, 8)
  winter.undo_pull()
  expect Slats.of(winter) == Slats { in_hand: 0, in_fences: 25, delivered: 1 }
}

// Each is 1 m high, and takes two slats.
fn set_low_fences(edit winter: Winter, places: [F32]) {
  for x in places { winter.set_fence(winter.plan_fence(x, 1, 0.6)) }
}

test "a fence that's been replaced can't come back as a sixth, unless it's buried by then" {
  var winter = Winter(1)
  expect winter.pull_up_fence(13) is not none
  set_low_fences(edit winter, [18, 20, 22, 24])
  var as_fifth = copy winter
  as_fifth.undo_pull()
  expect as_fifth.fences_left() == 0

  set_low_fences(edit winter, [26])
  expect_no_undo(edit winter, "You have no fences left, so that one can't go back.")
  level_snow(edit winter, 13, 900)  // This is too deep for a new fence, too.
  winter.undo_pull()
  expect winter.fences[..2] == autumn.fences
  expect Slats.of(winter) == Slats { in_hand: 2, in_fences: 22 }
}

test "a sixth fence that the wind uncovered can be put back" {
  var winter = Winter(1)
  set_low_fences(edit winter, [18, 20, 22, 24])
  level_snow(edit winter, 6, 200)
  expect winter.fences.count(fence => winter.is_standing(fence)) == 6
  fences = copy winter.fences
  expect winter.pull_up_fence(each(6, 20)) is not none
  winter.seconds += each(0, 5)
  winter.undo_pull()
  expect winter.fences == fences
}

test "a neighbor stops an undo only while it's uncovered, and never one that's made at once" {
  var winter = Winter(1)
  set_low_fences(edit winter, [6.5])
  level_snow(edit winter, 6, 200)
  before = copy winter
  expect winter.pull_up_fence(6.5) is not none
  winter.undo_pull()
  expect winter == before

  expect winter.pull_up_fence(6.5) is not none
  winter.seconds += 1
  expect_no_undo(edit winter, "That's too near another fence.")
  level_snow(edit winter, 6, 300)
  winter.undo_pull()
  expect winter.fences == before.fences
}

test "a finished winter takes no fence back" {
  var winter = ending_in(0.5)
  expect winter.pull_up_fence(13) is not none
  expect winter.has_pull_to_undo()
  pass(edit winter, 1)
  expect not winter.has_pull_to_undo()
  expect_no_undo(edit winter, "The winter is over.")
}

test "an undo that needs one more slat says so in the singular" {
  set_time_limit(10m)
  var winter = Winter(1)
  pass(edit winter, 159)
  expect winter.pull_up_fence(13)?.back == 1
  winter.set_fence(winter.plan_fence(40, 2.5, 0))
  winter.set_fence(winter.plan_fence(44, 1.5, 0.24))
  expect_no_undo(edit winter, "Putting it back takes 1 slat, and you have 0.")
}

test "however many slats an undo is short of, it names just what it would take" {
  set_time_limit(5m)
  var winter = Winter(1)
  winter.set_fence(winter.plan_fence(20, 4, 0.12))
  level_snow(edit winter, 20, 30 + 72 * each(0..12))
  expect winter.pull_up_fence(20) is not none
  var undone = copy winter
  undone.undo_pull()
  taken = winter.stock.in_hand - undone.stock.in_hand
  noun = if taken == 1 { "slat" } else { "slats" }

  for in_hand in reverse 0..taken {
    winter.stock.lost += winter.stock.in_hand - in_hand
    winter.stock.in_hand = in_hand
    expect_no_undo(edit winter, "Putting it back takes {taken} {noun}, and you have {in_hand}.")
  }
}
