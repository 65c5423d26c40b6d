// A pinch raises no wind and moves no fence.
import random
import test_tabs { BoundingBox, BrowserTab, becomes_true, css, role, wait }
import ../counts { opening_slats }
import ./boxes { middle_of }
import ./player { move_finger, open_phone, put_finger, tap }
import ./shown { slats }

with test_tabs

// Opens a cut's list, which is at (250, 250), and chooses the fence again.
fn open_list(tab: BrowserTab) {
  tab.tap("Cut")
  tap(tab, :pixels(60, 500), using: :finger, then_wait: 0s)
  tab.tap("Fence")
  wait(100ms)
  expect tab.bounding_box(css(".stripes ol"))
    .overlaps(BoundingBox { x: 250, y: 250, width: 1, height: 1 })
}

fn expect_first_storm_untouched(tab: BrowserTab) {
  expect becomes_true(7s, () => tab.texts(role(:timer)) == ["9:48 left"])
  expect tab.texts(css(".weather")) == ["Storm 5: 13 m/s from the west"]
  expect not tab.has_text(css(".report"), "Practice") and slats(tab) == opening_slats
}

test "a pinch with one finger on a cut's list raises no wind" {
  set_time_limit(20m)
  tab = open_phone()
  open_list(tab)
  on_list = (1, 250.0, 250.0)
  on_field = (2, 200.0, 400.0)
  fingers = each([on_list, on_field], [on_field, on_list])
  for pause in [6s, 0s] {
    for (finger, x, y) in fingers { put_finger(tab, finger, :pixels(x, y)) }
    move_finger(tab, 1, :pixels(280, 220))
    move_finger(tab, 2, :pixels(140, 460))
    for finger in [1, 2] { tab.finger_up(finger: finger) }
    wait(pause)
  }

  expect_first_storm_untouched(tab)
}

test "a finger that slips as a pinch ends raises no wind, but the next drag does" {
  set_time_limit(20m)
  tab = open_phone()
  for pause in [6s, 0s] {
    put_finger(tab, 1, :pixels(240, 350))
    put_finger(tab, 2, :pixels(160, 400))
    move_finger(tab, 2, :pixels(130, 400))
    tab.finger_up(finger: 1)
    move_finger(tab, 2, :pixels(124, 400))
    tab.finger_up(finger: 2)
    wait(pause)
  }

  expect_first_storm_untouched(tab)
  put_finger(tab, 1, :pixels(100, 400))
  move_finger(tab, 1, :pixels(300, 400))
  tab.finger_up()
  wait(3.9s)
  expect tab.texts(css(".weather")) == ["Storm 5: 28 m/s from the west"]
}

test "a finger that's scrolling the list makes a pinch too, and what a lone one dragged still counts" {
  set_time_limit(20m)
  tab = open_phone()
  open_list(tab)
  put_finger(tab, 1, :pixels(100, 400))
  move_finger(tab, 1, :pixels(139, 400))  // A tenth of the window is worth 7 m/s.
  put_finger(tab, 2, :pixels(250, 250))
  move_finger(tab, 1, :pixels(300, 400))
  for finger in [1, 2] { tab.finger_up(finger: finger) }

  put_finger(tab, 1, :pixels(250, 250))
  move_finger(tab, 1, :pixels(250, 200))
  put_finger(tab, 2, :pixels(200, 400))
  move_finger(tab, 2, :pixels(100, 400))
  for finger in [1, 2] { tab.finger_up(finger: finger) }
  wait(6s)
  expect tab.texts(css(".weather")) == ["Storm 5: 20 m/s from the west"]
}

test "a pinch lasts until its last finger is off, even if what that landed on has gone" {
  set_time_limit(20m)
  tab = open_phone()
  open_list(tab)
  put_finger(tab, 1, :pixels(250, 250))
  put_finger(tab, 2, :pixels(200, 400))
  tab.finger_up(finger: 2)
  tab.press_in("Fill in", "enter")
  tab.press("s")
  wait(100ms)
  expect tab.count(css(".stripes")) == 0 and slats(tab).in_fences == 12

  if each(false, true) { tab.cancel_touch() } else { tab.finger_up() }
  tab.press("s")
  wait(100ms)
  expect slats(tab).in_fences == 18
}

// The sky, the fence at 13 m, two free places, and each kind of thing that lies over the field.
fn places_to_touch(tab: BrowserTab) -> List<(F64, F64)> {
  parts =
    tab.bounding_boxes(css(".report, .stripes ol, .edge-west, label:first-of-type input, .stock"))
  [(300.0, 400.0), (82.0, 540.0), (170.0, 540.0), (220.0, 500.0)] + parts.map(middle_of)
}

// Two fingers come down. Then up to three come, move and go in any order, until all have lifted.
fn pinch_at_random(tab: BrowserTab, edit dice: random.Rng, places: [(F64, F64)]) {
  var fingers = Map<Int, (F64, F64)>(), turns = 0
  while turns < 2 or fingers.size > 0 {
    turns += 1
    finger = if turns <= 2 { turns } else { 1 + dice.below(3) }
    if fingers.get(finger) is some((x, y)) {
      if dice.below(2) == 0 {
        tab.finger_up(finger: finger)
        _ = fingers.swap_remove(finger)
      } else {
        to = (
          (x + F64(dice.below(81) - 40)).clamp(1, 389),
          (y + F64(dice.below(81) - 40)).clamp(1, 799),
        )
        move_finger(tab, finger, :pixels(to.0, to.1))
        fingers[finger] = to
      }
    } else if turns <= 6 {
      (x, y) = places[dice.below(places.size)]
      put_finger(tab, finger, :pixels(x, y))
      fingers[finger] = (x, y)
    }
  }
}

test "wherever a pinch's fingers land, move and lift, it raises no wind and moves no fence" {
  set_time_limit(20m)
  var dice = random.new(each(1, 2, 3))
  tab = open_phone()
  open_list(tab)
  places = places_to_touch(tab)
  wait(1s)
  for _ in 0..12 {
    pinch_at_random(tab, edit dice, places)
    wait(600ms)
    expect tab.texts(css(".weather")) == ["Storm 5: 13 m/s from the west"]
    expect slats(tab) == opening_slats
  }
}
