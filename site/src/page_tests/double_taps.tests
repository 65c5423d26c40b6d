// The second tap of a double tap moves no fence.
import random
import test_tabs { css, wait }
import ../counts { Slats, opening_slats }
import ./player {
  Pointer, choose_fence, drag, open_paused, open_phone, spot_on, tap, undo_by_button,
}
import ./shown { marked_edges, slats }

with test_tabs

test "a double click pulls up one fence, which Undo puts back" {
  set_time_limit(10m)
  tab = open_paused()
  for _ in 0..2 { tap(tab, :meters(13), then_wait: 150ms) }
  expect slats(tab) == Slats { in_hand: 16, in_fences: 5, lost: 3 }
  expect undo_by_button(tab) == "The fence is back."
}

test "two clicks both count if they're a second or 4 m apart" {
  set_time_limit(10m)
  (first, second, gap, after) = each(
    (13.0, 13.0, 1s, Slats { in_hand: 10, in_fences: 11, lost: 3 }),
    (20.0, 24.0, 150ms, Slats { in_hand: 0, in_fences: 24 }),
  )
  tab = open_paused()
  for x in [first, second] { tap(tab, :meters(x), then_wait: gap) }
  expect slats(tab) == after
}

test "a double click on Undo doesn't reach the field" {
  set_time_limit(10m)
  (width, height) = each((960, 600), (1280, 720))
  tab = open_paused()
  tab.resize(width, height)
  wait(50ms)
  tap(tab, :meters(13), then_wait: 1s)
  button = spot_on(tab, "Undo")
  for _ in 0..2 { tap(tab, button, then_wait: 150ms) }
  expect slats(tab) == opening_slats
}

test "a double tap on an arrow slides the view to the field's end, and sets no fence" {
  set_time_limit(10m)
  tab = open_phone()
  arrow = spot_on(tab, "Look further west")
  for _ in 0..2 { tap(tab, arrow, using: :finger, then_wait: 150ms) }
  expect marked_edges(tab) == ["east"] and slats(tab) == opening_slats
}

test "a double click that closes a dialog or a toast sets no fence, but a click after a drag does" {
  set_time_limit(10m)
  tab = open_paused()
  for (key, button) in [("?", "Back to the snow"), ("u", "Dismiss")] {
    tab.press(key)
    wait(1s)
    tab.hover(button)
    spot = spot_on(tab, button)
    tab.click(button)
    wait(300ms)
    tap(tab, spot, then_wait: 1s)
    expect not tab.is_visible(button) and tab.count(css(".toast")) == 0
    expect slats(tab) == opening_slats
  }

  drag(tab, 19, 20)
  tap(tab, :meters(20))
  expect slats(tab) == Slats { in_hand: 6, in_fences: 18 }
}

test "a tap on the field acts unless any tap came just before, within 0.4 s and 30 pixels" {
  set_time_limit(20m)
  pointer = each(Pointer.mouse, Pointer.finger)
  tab = open_paused()
  choose_fence(tab, 100, 60)
  for key in ["c", "s", "f"] { tab.press(key) }
  wait(1s)

  // The taps fall near 20 m, on both sides of the lower edge of a cut's list.
  list = tab.bounding_box(css(".stripes"))
  var dice = random.new(Int(pointer)), last = (-99, 0)
  for _ in 0..40 {
    (gap, x, y) = ([60ms, 390ms, 410ms][dice.below(3)], 6 * dice.below(7), 6 * dice.below(7) - 9)
    is_too_soon = gap <= 400ms and (x - last.0).pow(2) + (y - last.1).pow(2) <= 30 * 30
    last = (x, y)

    wait(gap - 50ms)
    before = slats(tab)
    tap(tab, :pixels(F64(380 + x), (list.y + list.height).round() + F64(y)), using: pointer)
    expect (gap, last, slats(tab) != before) == (gap, last, y > 0 and not is_too_soon)
  }
}
