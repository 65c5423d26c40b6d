// What the picture shows, and a browser that has no GPU to draw it.
import test_tabs { BrowserTab, open_tab }
import ../sim/winter { Winter }
import ./player { draw, open_drawn, tap, watch }
import ./shown { brightness, fences_left, is_green, is_timber, look }

with test_tabs

test "a low sun shines in a blue sky, over white snow" {
  set_time_limit(10m)
  tab = open_drawn()
  (sun, sky, snow) = (look(tab, 11.9, 13.7), look(tab, 30, 19), look(tab, 22, -3))
  expect brightness(sun) > 245
  expect sky.b > sky.r + 50
  expect brightness(snow) > 185
}

test "at midnight the sun touches the horizon, under an aurora, and the windows are lit" {
  set_time_limit(10m)
  tab = open_drawn()
  expect brightness(look(tab, 23.75, 2.38)) < 150
  tab.click("Hurry")
  watch(tab, 32s)
  expect brightness(look(tab, 21.4, 7.15)) > 225 and brightness(look(tab, 11.9, 13.7)) < 170
  expect [14.0, 15.0, 16.0, 17.0].any(y => look(tab, 20, y).g > look(tab, 20, y).r + 30)
  window = look(tab, 23.75, 2.38)
  expect window.r > 230 and window.r > window.b + 60
}

test "a dark fjord lies behind the west field, with mountains beyond it" {
  set_time_limit(10m)
  tab = open_drawn()
  expect brightness(look(tab, 1.5, 3)) < 110
  expect brightness(look(tab, 2, 8.5)) < brightness(look(tab, 21, 8.5)) - 30
}

test "painted houses stand on the hill" {
  set_time_limit(10m)
  tab = open_drawn()
  (red, teal) = (look(tab, 43.6, 2.55), look(tab, 38.2, 2.25))
  expect red.r > red.g + 80 and teal.g > teal.r + 60
}

test "the autumn's drift stands in front of the water, and casts a shadow" {
  set_time_limit(10m)
  tab = open_drawn()
  expect brightness(look(tab, 6.5, 1.9)) > 160 and not is_timber(look(tab, 6, 1.38))
  expect look(tab, 6, -1.2).r < look(tab, 6, -5).r - 30
}

fn has_flakes_over_crest(tab: BrowserTab) -> Bool {
  for k in 0..30 {
    if brightness(look(tab, 5 + F64(k) * 0.1, 2.6)) > 140 { return true }
  }

  false
}

test "flakes blow in from the west, and show against the water" {
  set_time_limit(10m)
  tab = open_drawn()
  expect not has_flakes_over_crest(tab)
  watch(tab, 2s)
  expect has_flakes_over_crest(tab)
}

test "a fox sets off across the field" {
  set_time_limit(10m)
  tab = open_drawn()
  back = F64(Winter(1).wind.air_at(20.5).surface) + 0.5
  expect look(tab, 20.5, back).r > look(tab, 20.5, back).b + 100
  watch(tab, 1s)
  expect look(tab, 20.5, back).r <= look(tab, 20.5, back).b
}

test "a browser with no GPU is told what it needs" {
  tab = open_tab("/")
  expect tab.is_visible("This page needs WebGPU.")
}

test "the winter outlasts the loss of the GPU" {
  set_time_limit(10m)
  tab = open_drawn()
  tap(tab, :meters(18))
  draw(tab)
  tab.lose_gpu(missing_for: 1s)
  watch(tab, 3s)
  expect fences_left(tab) == 3 and is_green(look(tab, 29, 2.28))
}
