// The example in README.md. world.tests plays the same winter to its end, and an untouched one.
import test_tabs { role, wait }
import ./player { open_game, tap, undo_by_button }
import ./shown { fences_left, slats, toast }

with test_tabs

test "a first winter begins as README.md shows" {
  set_time_limit(10m)
  tab = open_game()
  wait(1s)
  tab.press("p")
  expect slats(tab).in_hand == 12 and fences_left(tab) == 4
  tab.type("Fence height", "400")
  expect tab.is_visible("This fence takes 9")
  tap(tab, :meters(48.0 / 12), then_wait: 1s)
  expect slats(tab).in_hand == 3
  tap(tab, :meters(48.0 / 12))
  expect toast(tab) == "9 slats back, 0 lost in the snow."
  expect undo_by_button(tab) == "The fence is back."

  tab.click("Hurry")
  wait(1s)
  expect tab.texts(role(:timer)) == ["9:56 left"]
}
