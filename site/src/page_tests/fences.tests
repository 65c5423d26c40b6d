// Setting and pulling up fences, and the slats that they take.
import test_tabs { css, role, wait }
import ../counts { Slats, opening_slats }
import ../sim/winter { Winter }
import ./player {
  choose_fence, double_tap_time, draw, open_drawn, open_game, open_paused, open_phone, point_at,
  tap, watch,
}
import ./shown { fences_left, is_timber, look, slats, toast }

with test_tabs

test "a tap sets a fence of the chosen height and gaps, and another pulls it up" {
  set_time_limit(40m)
  tab = open_drawn()
  choose_fence(tab, 400, 60)
  expect tab.texts(css("output")) == ["4.0 m", "60 cm"]
  top = F64(Winter(1).wind.air_at(18).surface) + 4
  (water, lee, snow) = (look(tab, 18, top - 0.12), look(tab, 19.5, 2.4), look(tab, 19.65, -3.2))

  point_at(tab, :meters(18))
  watch(tab, 50ms)
  expect look(tab, 18, top - 0.12).r > water.r + 30 and look(tab, 19.5, 2.4).r > lee.r + 10

  tap(tab, :meters(18))
  draw(tab)
  timber = [0.4, -0.12, -0.54, -0.96].map(offset => is_timber(look(tab, 18, top + offset)))
  expect timber == [false, true, false, true]
  expect look(tab, 19.65, -3.2).r < snow.r - 25
  expect fences_left(tab) == 3

  wait(double_tap_time)
  tap(tab, :meters(18.4))
  tap(tab, :meters(31))
  draw(tab)
  expect not is_timber(look(tab, 18, top - 0.12)) and fences_left(tab) == 4
  expect tab.is_visible("The plough needs the road and its verges clear.")
}

test "the toolbar shows the slats in hand, and what the chosen fence takes" {
  set_time_limit(10m)
  tab = open_game()
  expect slats(tab) == opening_slats and tab.texts(css(".price")) == ["This fence takes 6"]
  expect tab.texts(css(".slats dt")) == ["Slats delivered", "In fences", "Lost"]
  tab.click("Cut")
  for (height, gap, price) in [
    (400, 0, 17), (400, 12, 12), (400, 24, 9), (300, 36, 5), (100, 60, 2),
  ] {
    choose_fence(tab, height, gap)
    expect slats(tab) == opening_slats and tab.texts(css(".price")) == ["This fence takes {price}"]
  }
}

test "the page says when there are too few slats, and how many a fence gives back" {
  set_time_limit(10m)
  tab = open_paused()
  choose_fence(tab, 400, 0)
  tap(tab, :meters(20))
  expect tab.is_visible("That fence takes 17 slats, and you have 12.")
  tap(tab, :meters(31))
  expect tab.is_visible("The plough needs the road and its verges clear.")
  expect slats(tab) == opening_slats

  choose_fence(tab, 400, 12)
  tap(tab, :meters(20))
  expect slats(tab) == Slats { in_hand: 0, in_fences: 24 }
  wait(double_tap_time)
  tap(tab, :meters(20))
  expect tab.is_visible("12 slats back, 0 lost in the snow.")
  tap(tab, :meters(13))
  expect tab.is_visible("4 slats back, 3 lost in the snow.")
  expect slats(tab) == Slats { in_hand: 16, in_fences: 5, lost: 3 }
}

test "the last slat and the last fence are in the singular, and a bad place is refused first" {
  set_time_limit(10m)
  tab = open_paused()
  for (x, height, gap) in [(18.0, 100, 60), (20.0, 100, 60), (22.0, 300, 24)] {
    choose_fence(tab, height, gap)
    tap(tab, :meters(x))
  }

  expect tab.is_visible("1 slat in hand") and tab.is_visible("1 fence left")
  tap(tab, :meters(40))
  expect toast(tab) == "That fence takes 7 slats, and you have 1."
  tap(tab, :meters(47.5))
  expect toast(tab) == "That's too near the edge of the field."
}

test "a right click leaves a fence standing" {
  set_time_limit(10m)
  tab = open_game()
  point_at(tab, :meters(13))
  tab.right_click(css("canvas"))
  wait(50ms)
  expect fences_left(tab) == 4

  tap(tab, :meters(13))
  expect fences_left(tab) == 5
}

test "a tap on the report or the counts reaches the field, and the help doesn't stop the clock" {
  set_time_limit(10m)
  tab = open_phone()
  tap(tab, :pixels(82, 24), using: :finger, then_wait: 100ms)
  expect toast(tab) == "4 slats back, 3 lost in the snow."
  tap(tab, :pixels(310, 40), using: :finger, then_wait: 100ms)
  expect toast(tab) == "The plough needs the road and its verges clear."

  tab.tap("Help")
  wait(2s)
  tab.tap("Back to the snow")
  expect tab.texts(role(:timer)) == ["9:58 left"]
}
