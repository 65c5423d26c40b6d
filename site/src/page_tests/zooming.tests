// Zooming and sliding the view, by fingers, the wheel, the keys and the arrows at the edges.
import test_tabs { css, wait }
import ./boxes { expect_nothing_covered }
import ./player { load_game, move_finger, open_drawn, open_game, put_finger, tap, watch }
import ./shown { fences_left, is_green, look, marked_edges }

with test_tabs

test "two fingers zoom in on the road's lamp, and the wheel zooms out again" {
  set_time_limit(40m)
  tab = open_drawn()
  put_finger(tab, 1, :pixels(580, 300))
  put_finger(tab, 2, :pixels(680, 300))
  move_finger(tab, 2, :pixels(780, 300))
  tab.cancel_touch()
  watch(tab, 50ms)
  expect is_green(look(tab, 29, 2 * 2.28)) and not is_green(look(tab, 29, 2.28))
  for _ in 0..6 { tab.scroll_by(css("canvas"), 0, 500) }
  watch(tab, 50ms)
  expect is_green(look(tab, 29, 2.28))
}

test "the keys zoom in on the road's lamp, and out again" {
  set_time_limit(40m)
  tab = open_drawn()
  tab.press("z")
  watch(tab, 50ms)
  expect is_green(look(tab, 24 + 1.5 * 5, 1.5 * 2.28)) and not is_green(look(tab, 29, 2.28))
  tab.press("x")
  watch(tab, 50ms)
  expect is_green(look(tab, 29, 2.28))
}

test "the keys reach both ends of the field, in a window of any shape and at any zoom" {
  set_time_limit(10m)
  (width, height, zooms) = each((300, 600, 0), (600, 300, 4))
  key = each("a", "d")
  tab = load_game(width: width, height: height)
  for _ in 0..zooms { tab.press("z") }
  for _ in 0..7 { tab.press("shift+{key}") }
  for _ in 0..25 { tab.press(key) }
  tab.press("s")
  wait(50ms)
  expect tab.is_visible("That's too near the edge of the field.")
}

test "an upright phone marks both edges, and the east mark leads to a place for a fence at 44 m" {
  set_time_limit(20m)
  tab = open_game(width: 390, height: 800, has_touch: true)
  expect marked_edges(tab) == ["west", "east"]
  expect_nothing_covered(tab, [".hint", ".edge-west", ".edge-east"])
  tab.tap("Look further east")
  wait(50ms)
  expect marked_edges(tab) == ["west"] and fences_left(tab) == 4

  // The window shows 12.5 pixels to the meter, and now ends at 48 m.
  tap(tab, :pixels(390 - 4 * 12.5, 540), using: :finger)
  expect fences_left(tab) == 3
  for _ in 0..2 {
    tab.tap("Look further west")
    wait(50ms)
  }

  expect marked_edges(tab) == ["east"]
  tab.resize(960, 600)
  wait(50ms)
  tap(tab, :meters(44))
  expect tab.is_visible("6 slats back, 0 lost in the snow.")
}
