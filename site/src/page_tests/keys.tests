// Playing by the keys, and holding them down.
import test_tabs { BrowserTab, css, wait }
import ../counts { Slats, opening_slats }
import ./player { load_game, open_drawn, open_game, open_paused, undo_by_key, watch }
import ./shown { fences_left, look, slats, toast }

with test_tabs

test "the keys set a fence and open the help" {
  set_time_limit(10m)
  tab = open_drawn()
  expect tab.count(css(".hint")) == 1
  for key in ["a", "a", "s", "?"] { tab.press(key) }
  wait(50ms)
  tab.click("Back to the snow")
  expect fences_left(tab) == 3 and tab.count(css(".hint")) == 0
}

fn is_marked(tab: BrowserTab, x: F64) -> Bool { look(tab, x, -0.5).r > look(tab, x, -0.5).b + 150 }

test "the picture marks where the keys are aimed, whatever would happen there" {
  set_time_limit(40m)
  tab = load_game()
  for key in ["c", "a"] { tab.press(key) }
  watch(tab, 50ms)
  expect is_marked(tab, 23.04)

  // A fence would be refused at the first, set at the second and pulled up at the third.
  places = [27.84, 20.16, 13.44]
  tab.press("f")
  for k, (key, presses) in [("d", 5), ("a", 8), ("a", 7)] {
    for _ in 0..presses { tab.press(key) }
    watch(tab, 50ms)
    expect places.filter(x => is_marked(tab, x)) == [places[k]]
  }
}

test "two quick presses of S both act" {
  set_time_limit(10m)
  tab = open_game()
  tab.press("p")
  for _ in 0..11 { tab.press("a") }
  for _ in 0..2 {
    tab.press("s")
    wait(100ms)
  }

  expect slats(tab) == Slats { in_hand: 10, in_fences: 11, lost: 3 }
}

fn hold(tab: BrowserTab, key: Str, repeats: Int) {
  tab.key_down(key)
  for _ in 0..repeats {
    wait(35ms)
    tab.key_repeat(key)
  }

  tab.key_up(key)
  wait(50ms)
}

test "a held S pulls up one fence, which U puts back, and a held A goes on aiming" {
  set_time_limit(10m)
  tab = open_paused()
  if each(false, true) {
    hold(tab, "a", 10)
  } else {
    for _ in 0..11 { tab.press("a") }
  }

  hold(tab, "s", 4)
  expect toast(tab) == "4 slats back, 3 lost in the snow."
  expect slats(tab) == Slats { in_hand: 16, in_fences: 5, lost: 3 }
  expect undo_by_key(tab) == "The fence is back." and slats(tab) == opening_slats
}

// What the page shows after each key, with a cut to tell where the aim and the view have got to.
// The keys that are marked true should repeat.
fn screens_after_keys(are_held: Bool) -> List<Text> {
  tab = open_paused()
  var screens = List<Text>()
  for (key, repeats, has_shift) in [
    ("a", true, false), ("z", true, false), ("a", true, true), ("x", true, false),
    ("d", true, true), ("d", true, false), ("s", false, false), ("u", false, false),
    ("p", false, false), ("q", true, false), ("e", true, false), ("e", true, false),
  ] {
    if key == "u" { tab.press("s") }
    if has_shift { tab.key_down("shift") }
    if are_held {
      tab.key_down(key)
      for _ in 0..3 { tab.key_repeat(key) }
      tab.key_up(key)
    } else {
      for _ in 0..(if repeats { 4 } else { 1 }) { tab.press(key) }
    }

    if has_shift { tab.key_up("shift") }
    for probe in ["c", "s", "f"] { tab.press(probe) }
    wait(300ms)
    screens.push(tab.screen())
  }

  tab.close()
  screens
}

test "a held key acts once, unless it aims, blows, zooms or slides" {
  set_time_limit(20m)
  pressed = screens_after_keys(false)
  for k, screen in screens_after_keys(true) { expect (k, screen) == (k, pressed[k]) }
}
