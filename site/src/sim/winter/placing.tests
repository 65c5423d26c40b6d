import ../../counts { Slats }
import ../../words
import ../drifts { lay_snow }

test "a fence is refused on the road, off the field, beside another, and when none are left" {
  var winter = Winter(1)
  expect winter.set_fence(winter.plan_fence(31, 2, 0.2)) fails Refusal.on_the_road
  expect winter.set_fence(winter.plan_fence(-3, 2, 0.2)) fails Refusal.off_the_field
  for k in 0..winter.fences_left() { winter.set_fence(winter.plan_fence(F32(18 + k), 2, 0.6)) }
  expect winter.set_fence(winter.plan_fence(17.5, 2, 0.2)) fails Refusal.too_close
  expect winter.set_fence(winter.plan_fence(40, 2, 0.2)) fails Refusal.none_left
  expect winter.pull_up_fence(40) is none
  expect winter.pull_up_fence(17.8) is not none
  winter.set_fence(winter.plan_fence(40, 2, 0.6))
  expect winter.fences.size == 6  // Five are standing, and one was buried in the autumn.
}

test "a low fence is buried by its own drift, which frees another" {
  set_time_limit(5m)
  var winter = Winter(1)
  expect winter.pull_up_fence(13) is not none
  winter.set_fence(winter.plan_fence(9, 1, 0.12))
  expect winter.fences_left() == 4
  pass(edit winter, 55)
  expect winter.fences_left() == 5
  expect winter.pull_up_fence(20) is none and winter.pull_up_fence(9) is none
}

test "a fence is refused on a drift that's over four meters deep" {
  var winter = Winter(1)
  lay_snow(edit winter.snow, 200, 820)
  winter.step(0.01)
  expect winter.refusal_at(20.05) == :too_deep
}

test "a fence can be set on a drift that's just under four meters deep" {
  var winter = Winter(1)
  missing = 799 - winter.snow.pack.depth(200)
  lay_snow(edit winter.snow, 200, missing)
  winter.step(0.01)
  expect winter.refusal_at(20.05) is none
}

test "pulling up a fence leaves those that were set before and after it" {
  var winter = Winter(1)
  winter.set_fence(winter.plan_fence(20, 2, 0))
  expect winter.pull_up_fence(13) is not none and winter.fences.map(fence => fence.x) == [6, 20]
}

test "of two fences that are within reach, the nearer is pulled up" {
  var winter = Winter(1)
  for x in each([18, 19], [19, 18]) { winter.set_fence(winter.plan_fence(F32(x), 1, 0)) }
  (tapped, left) = each((18.15, 19), (18.85, 18))
  expect winter.pull_up_fence(F32(tapped)) is not none
  expect winter.fences.map(fence => fence.x) == [6, 13, F32(left)]
}

test "a fence can be set right up to the verges and the edges" {
  (x, refusal) = each(
    (0.99, some(Refusal.off_the_field)),
    (1.0, none),
    (26.79, none),
    (26.81, some(Refusal.on_the_road)),
    (35.19, some(Refusal.on_the_road)),
    (35.21, none),
    (47.0, none),
    (47.01, some(Refusal.off_the_field)),
  )
  expect Winter(1).refusal_at(F32(x)) == refusal
}

test "a fence can stand over a buried one, and is the one that's pulled up" {
  var winter = Winter(1)
  winter.set_fence(winter.plan_fence(6, 2, 0))
  expect winter.fences[2].foot == flake.meters_deep(winter.snow.pack.depth(60))
  expect winter.pull_up_fence(6) is not none and winter.fences == autumn.fences
}

test "a fence takes its slats from the hand, and is refused if there are too few" {
  var winter = Winter(1)
  expect Slats.of(winter) == Slats { in_hand: 12, in_fences: 12 }
  expect winter.set_fence(winter.plan_fence(20, 4, 0)) fails Refusal.too_few_slats(17, 12)
  expect winter.set_fence(winter.plan_fence(20, 3, 0)) fails Refusal.too_few_slats(13, 12)
  expect winter.set_fence(winter.plan_fence(31, 4, 0)) fails Refusal.on_the_road
  expect winter == Winter(1)

  winter.set_fence(winter.plan_fence(20, 4, 0.12))
  expect Slats.of(winter) == Slats { in_hand: 0, in_fences: 24 }
  expect winter.pull_up_fence(20) == Salvage { back: 12, lost: 0 }
  expect Winter { ..winter, last_pull: none } == Winter(1)
}

test "the deeper a fence stands in its drift, the fewer of its slats come back" {
  set_time_limit(5m)
  (seconds, back, lost) = each((0, 4, 3), (30, 2, 5))
  var winter = Winter(1)
  pass(edit winter, seconds)
  expect winter.pull_up_fence(13).map(words.for_salvage)
    == "{back} slats back, {lost} lost in the snow."
  expect Slats.of(winter) == Slats { in_hand: 12 + back, in_fences: 5, lost }
}

test "a buried fence keeps its slats, and can be pulled up once it's uncovered" {
  var winter = Winter(1)
  level_snow(edit winter, 6, 300)  // This is level with its top.
  expect winter.pull_up_fence(6) is none
  expect Slats.of(winter) == Slats { in_hand: 12, in_fences: 12 }
  level_snow(edit winter, 6, 299)
  expect winter.pull_up_fence(6).map(words.for_salvage) == "1 slat back, 4 lost in the snow."
  expect Slats.of(winter) == Slats { in_hand: 13, in_fences: 7, lost: 4 }
  expect winter.fences.map(fence => fence.x) == [13]
}

test "a fence whose top is level with the snow is buried, whatever it was set on" {
  set_time_limit(5m)
  var winter = Winter(1)
  for footing in 0..100 {
    level_snow(edit winter, 20, footing)
    fence = winter.plan_fence(20, 1, 0.6)
    level_snow(edit winter, 20, footing + 200)
    expect not winter.is_standing(fence)
  }
}
