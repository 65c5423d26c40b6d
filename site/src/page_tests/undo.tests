// Undo, by its button and its key. Where the button stands is tested in layout.tests.
import test_tabs { BrowserTab, css, role, wait }
import ../counts { Slats, opening_slats }
import ./player {
  choose_fence, double_tap_time, load_game, open_paused, tap, undo_by_button, undo_by_key,
}
import ./shown { fences_left, slats, toast }

with test_tabs

test "U puts back the latest fence alone, and only once" {
  set_time_limit(10m)
  tab = open_paused()
  tap(tab, :meters(20))
  expect not tab.is_visible("Undo") and undo_by_key(tab) == "There's nothing to undo."
  for x in [13.0, 20] { tap(tab, :meters(x)) }
  expect slats(tab).in_hand == 16
  expect undo_by_key(tab) == "The fence is back."
  expect slats(tab) == Slats { in_hand: 10, in_fences: 11, lost: 3 }
  expect undo_by_key(tab) == "There's nothing to undo."
  wait(double_tap_time)
  tap(tab, :meters(20))
  expect toast(tab) == "6 slats back, 0 lost in the snow."
}

test "Undo appears when a fence is pulled up, puts it back, and goes" {
  set_time_limit(10m)
  tab = open_paused()
  expect not tab.is_visible("Undo") and undo_by_key(tab) == "There's nothing to undo."
  tap(tab, :meters(13))
  expect slats(tab) == Slats { in_hand: 16, in_fences: 5, lost: 3 } and fences_left(tab) == 5
  expect undo_by_button(tab) == "The fence is back."
  expect slats(tab) == opening_slats and fences_left(tab) == 4

  // The keys still work, though the button that had the focus has gone.
  expect not tab.is_visible("Undo") and undo_by_key(tab) == "There's nothing to undo."
}

// Plays the opening winter, and pulls up the fence at 13 m at 30 s.
fn open_after_pull() -> BrowserTab {
  tab = load_game()
  tab.set_frame_rate(20)
  wait(30s)
  tap(tab, :meters(13))
  tab
}

test "Undo lasts for ten of the winter's seconds, which Hurry speeds" {
  set_time_limit(20m)
  tab = open_after_pull()
  speed = each(1, 3)
  if speed == 3 { tab.click("Hurry") }
  wait(9s / speed)
  expect tab.is_visible("Undo")
  wait(2s / speed)
  expect not tab.is_visible("Undo") and undo_by_key(tab) == "There's nothing to undo."
  expect slats(tab).lost == 5
}

test "Undo waits through a pause of a minute" {
  set_time_limit(20m)
  tab = open_after_pull()
  wait(5s)
  tab.click("Pause")
  tab.set_frame_rate(2)
  wait(60s)
  tab.set_frame_rate(60)
  wait(500ms)
  expect undo_by_button(tab) == "The fence is back."
  expect slats(tab).in_fences == 12 and slats(tab).lost == 0
}

test "Undo outlasts a new fence and another message" {
  set_time_limit(10m)
  tab = open_paused()
  for x in [13.0, 20, 31] { tap(tab, :meters(x)) }
  expect slats(tab).in_hand == 10
  expect toast(tab) == "The plough needs the road and its verges clear."
  expect undo_by_button(tab) == "The fence is back."
  expect slats(tab) == Slats { in_hand: 6, in_fences: 18 } and fences_left(tab) == 3
}

test "Undo is refused beside a new fence, and changes nothing" {
  set_time_limit(10m)
  tab = open_paused()
  tap(tab, :meters(13))
  choose_fence(tab, 100, 60)
  wait(double_tap_time)
  tap(tab, :meters(13.5))
  expect undo_by_button(tab) == "That's too near another fence." and tab.is_visible("Undo")
  expect slats(tab) == Slats { in_hand: 14, in_fences: 7, lost: 3 } and fences_left(tab) == 4
}

test "with too few slats, Undo says what putting the fence back takes" {
  set_time_limit(10m)
  tab = open_paused()
  tap(tab, :meters(13))
  for (x, height, gap) in [(20.0, 400, 12), (24.0, 100, 60)] {
    choose_fence(tab, height, gap)
    tap(tab, :meters(x))
  }

  expect undo_by_key(tab) == "Putting it back takes 4 slats, and you have 2."
}

test "the help explains Undo, and lists its key" {
  set_time_limit(10m)
  tab = open_paused()
  tab.click("Help")
  expect tab.has_text(role(:dialog), "Undo puts back the last fence that you pulled up")
  expect tab.has_text(role(:dialog), "You have 10 seconds")
  row = tab.texts(css("dialog dt")).find("Undo the latest pull") else panic("Undo isn't listed")
  expect tab.texts(css("dialog dd"))[row] == "U"
}
