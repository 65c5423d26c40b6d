import ../../counts { Slats }
import ../../words

test "a pull that's undone at once leaves the winter as it was, with its fences in order" {
  var winter = Winter(1)
  expect winter.undo_pull() fails Refusal.nothing_to_undo
  winter.set_fence(winter.plan_fence(20, 2.5, 0.24))
  expect winter.undo_pull() fails Refusal.nothing_to_undo

  before = copy winter
  expect winter.pull_up_fence(each(13, 20)) is not none
  winter.undo_pull()
  expect winter == before
  expect winter.undo_pull() fails Refusal.nothing_to_undo
}

test "an undo takes back the slats of the pull, though the snow has since gone down" {
  set_time_limit(5m)
  var winter = Winter(1)
  pass(edit winter, 36)
  expect winter.wind.air_at(13).surface.to_fixed(1) == "2.2"
  expect winter.pull_up_fence(13).map(words.for_salvage) == "2 slats back, 5 lost in the snow."
  pass(edit winter, 8)
  expect winter.wind.air_at(13).surface.to_fixed(1) == "1.3"
  expect Slats.of(winter) == Slats { in_hand: 15, in_fences: 5, lost: 5, delivered: 1 }

  snow = copy winter.snow
  winter.undo_pull()
  expect Slats.of(winter) == Slats { in_hand: 13, in_fences: 12, delivered: 1 }
  expect winter.snow == snow
  expect winter.fences == autumn.fences and winter.fences[1].top() == 3
  expect winter.pull_up_fence(13).map(words.for_salvage) == "4 slats back, 3 lost in the snow."
}

test "a pull can be undone until its tenth second is up" {
  set_time_limit(5m)
  var winter = Winter(1)
  expect winter.pull_up_fence(13) is not none
  for _ in 0..599 { winter.step(1.0 / 60.0) }
  var in_time = copy winter
  in_time.undo_pull()
  expect in_time.stock.lost == 0

  winter.step(1.0 / 60.0)
  expect winter.undo_pull() fails Refusal.nothing_to_undo
  expect winter.stock.lost == 3
}

fn expect_no_undo(edit winter: Winter, reason: Str) {
  before = copy winter
  winter.undo_pull() catch refusal {
    expect words.for_refusal(refusal) == reason and winter == before
    return
  }

  panic("the pull was undone")
}

test "an undo is refused within 90 cm of a new fence, and no further off" {
  var winter = Winter(1)
  expect winter.pull_up_fence(13) is not none
  (x, is_near) = each((12.09, false), (12.11, true), (13.89, true), (13.91, false))
  winter.set_fence(winter.plan_fence(F32(x), 1, 0.6))
  if is_near {
    expect_no_undo(edit winter, "That's too near another fence.")
  }

  if not is_near { winter.undo_pull() }
}

test "an undo is refused while its slats are spent, and works once a truck has made them up" {
  set_time_limit(5m)
  var winter = Winter(1)
  pass(edit winter, 36)
  expect winter.pull_up_fence(13) == Salvage { back: 2, lost: 5 }
  winter.set_fence(winter.plan_fence(44, 3, 0))
  expect_no_undo(edit winter, "Putting it back takes 2 slats, and you have 1.")
  pass(edit winter, 8)
  winter.undo_pull()
  expect Slats.of(winter) == Slats { in_hand: 0, in_fences: 25, delivered: 1 }
}

// Each is 1 m high, and takes two slats.
fn set_low_fences(edit winter: Winter, places: [F32]) {
  for x in places { winter.set_fence(winter.plan_fence(x, 1, 0.6)) }
}

test "a fence that's been replaced can't come back as a sixth, unless it's buried by then" {
  var winter = Winter(1)
  expect winter.pull_up_fence(13) is not none
  set_low_fences(edit winter, [18, 20, 22, 24])
  var as_fifth = copy winter
  as_fifth.undo_pull()
  expect as_fifth.fences_left() == 0

  set_low_fences(edit winter, [26])
  expect_no_undo(edit winter, "You have no fences left, so that one can't go back.")
  level_snow(edit winter, 13, 900)  // This is too deep for a new fence, too.
  winter.undo_pull()
  expect winter.fences[..2] == autumn.fences
  expect Slats.of(winter) == Slats { in_hand: 2, in_fences: 22 }
}

test "a sixth fence that the wind uncovered can be put back" {
  var winter = Winter(1)
  set_low_fences(edit winter, [18, 20, 22, 24])
  level_snow(edit winter, 6, 200)
  expect winter.fences.count(fence => winter.is_standing(fence)) == 6
  fences = copy winter.fences
  expect winter.pull_up_fence(each(6, 20)) is not none
  winter.seconds += each(0, 5)
  winter.undo_pull()
  expect winter.fences == fences
}

test "a neighbor stops an undo only while it's uncovered, and never one that's made at once" {
  var winter = Winter(1)
  set_low_fences(edit winter, [6.5])
  level_snow(edit winter, 6, 200)
  before = copy winter
  expect winter.pull_up_fence(6.5) is not none
  winter.undo_pull()
  expect winter == before

  expect winter.pull_up_fence(6.5) is not none
  winter.seconds += 1
  expect_no_undo(edit winter, "That's too near another fence.")
  level_snow(edit winter, 6, 300)
  winter.undo_pull()
  expect winter.fences == before.fences
}

test "a finished winter takes no fence back" {
  var winter = ending_in(0.5)
  expect winter.pull_up_fence(13) is not none
  expect winter.has_pull_to_undo()
  pass(edit winter, 1)
  expect not winter.has_pull_to_undo()
  expect_no_undo(edit winter, "The winter is over.")
}

test "an undo that needs one more slat says so in the singular" {
  set_time_limit(10m)
  var winter = Winter(1)
  pass(edit winter, 159)
  expect winter.pull_up_fence(13)?.back == 1
  winter.set_fence(winter.plan_fence(40, 2.5, 0))
  winter.set_fence(winter.plan_fence(44, 1.5, 0.24))
  expect_no_undo(edit winter, "Putting it back takes 1 slat, and you have 0.")
}

test "however many slats an undo is short of, it names just what it would take" {
  set_time_limit(5m)
  var winter = Winter(1)
  winter.set_fence(winter.plan_fence(20, 4, 0.12))
  level_snow(edit winter, 20, 30 + 72 * each(0..12))
  expect winter.pull_up_fence(20) is not none
  var undone = copy winter
  undone.undo_pull()
  taken = winter.stock.in_hand - undone.stock.in_hand
  noun = if taken == 1 { "slat" } else { "slats" }

  for in_hand in reverse 0..taken {
    winter.stock.lost += winter.stock.in_hand - in_hand
    winter.stock.in_hand = in_hand
    expect_no_undo(edit winter, "Putting it back takes {taken} {noun}, and you have {in_hand}.")
  }
}
