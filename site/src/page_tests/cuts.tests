// Cutting a drift: the stripes in its face, and the list of them.
import test_tabs { TestColor, css, wait }
import ./player { draw, move_finger, open_drawn, open_paused, put_finger, tap, watch }
import ./shown { look, nearest_tint }

with test_tabs

fn is_tinted(color: TestColor, r: Int, g: Int, b: Int) -> Bool {
  [color.r - r, color.g - g, color.b - b].all(difference => difference.abs() < 35)
}

test "a cut shows a stripe for each storm, and the fence that they buried" {
  set_time_limit(40m)
  tab = open_drawn()
  tab.click("Cut")
  tap(tab, :meters(4.55))
  draw(tab)
  expect tab.is_visible("4 stripes at the flag")
  expect tab.texts(css(".stripes li")) == [
    "Storm 4: 34.0 cm of crust",
    "Storm 3: 34.5 cm of slab",
    "Storm 2: 34.5 cm of slab",
    "Storm 1: 49.5 cm of slab",
  ]
  expect is_tinted(look(tab, 4.75, 0.3), 79, 143, 208)
    and is_tinted(look(tab, 4.75, 0.75), 251, 230, 176)
  expect is_tinted(look(tab, 4.75, 1.1), 98, 196, 196)
    and is_tinted(look(tab, 4.75, 1.5), 185, 226, 251)
  expect look(tab, 6.3, 1.42).r > look(tab, 6.3, 1.42).b
  expect tab.attribute(css(".stripes li:last-child .swatch"), "style")
    == "background-color: rgb(79, 143, 208);"
  flag = look(tab, 4.75, 2.4)
  expect flag.r > flag.b + 150

  tab.click("Fill in")
  watch(tab, 50ms)
  expect tab.count(css(".stripes")) == 0 and not is_tinted(look(tab, 4.75, 0.3), 79, 143, 208)
}

test "after seven storms, a cut lists every stripe down to the ice, and its face matches the list" {
  set_time_limit(40m)
  tab = open_drawn()
  tab.click("Hurry")
  tab.set_frame_rate(15)
  wait(35s)
  tab.click("Pause")

  // The oldest stripes are thin, so this zooms in three times around the place of the cut.
  put_finger(tab, 1, :pixels(311, 300))
  put_finger(tab, 2, :pixels(411, 300))
  move_finger(tab, 2, :pixels(611, 300))
  tab.cancel_touch()
  tab.click("Cut")
  tap(tab, :meters(15.55))
  draw(tab)

  // A row reads like "Storm 1: 7.5 cm of ice".
  rows = tab.texts(css(".stripes li")).reversed()
  words = rows.map(row => row.words().list())
  expect tab.is_visible("7 stripes at the flag")
  expect words.map(row => "{row[1]} {row[5]}")
    == ["1: ice", "2: ice", "3: slab", "4: slab", "5: slab", "6: crust", "7: powder"]

  var bottom = 0.0, seen = List<Int>()
  for row in words {
    thickness = (row[2].to_float() else panic("no thickness is shown")) / 100
    color = look(tab, 15.75, 3 * (bottom + thickness / 2))
    seen.push(nearest_tint(color))
    bottom += thickness
  }

  expect seen == [1, 2, 3, 4, 5, 6, 1]
}

test "a cut of the bare road lists nothing, and a cut takes even the second of two quick clicks" {
  set_time_limit(10m)
  tab = open_paused()
  tab.click("Cut")
  tap(tab, :meters(31))
  expect tab.is_visible("0 stripes at the flag") and tab.is_visible("The ground is bare here.")

  tap(tab, :meters(6), then_wait: 150ms)
  tap(tab, :meters(7))
  expect tab.texts(css(".stripes li")) == [
    "Storm 4: 46.0 cm of crust",
    "Storm 3: 49.0 cm of slab",
    "Storm 2: 54.0 cm of slab",
    "Storm 1: 71.5 cm of slab",
  ]
}
