import test_tabs { BrowserTab, TestColor, css, open_blank_tab, open_tab, wait }

with test_tabs

// The window shows 20 pixels to the meter, with the ground 420 pixels down.
fn open_world() -> BrowserTab {
  tab = open_blank_tab()
  tab.add_gpu()
  tab.resize(960, 600)
  tab.visit("/")
  watch(tab, 100ms)
  tab
}

// Drawing in software is slow, so only the last frames are drawn.
fn watch(tab: BrowserTab, time: Duration) {
  tab.set_gpu_drawing(false)
  wait(time)
  tab.set_gpu_drawing(true)
  wait(35ms)
  tab.set_gpu_drawing(false)
}

fn brightness(color: TestColor) -> Int { (color.r + color.g + color.b) / 3 }

// The color at a place in the world, in meters.
fn look(tab: BrowserTab, x: F64, y: F64) -> TestColor {
  tab.color_at(css("canvas"), x * 20, 420 - y * 20)
}

test "a browser with no GPU is told what it needs" {
  tab = open_tab("/")
  expect tab.is_visible("This page needs WebGPU.")
}

test "a low sun shines in a blue sky, over white snow" {
  set_time_limit(120s)
  tab = open_world()
  (sun, sky, snow) = (look(tab, 11.9, 13.7), look(tab, 30, 19), look(tab, 22, -3))
  expect brightness(sun) > 245
  expect sky.b > sky.r + 50
  expect brightness(snow) > 185
}

test "flakes blow in from the west" {
  set_time_limit(120s)
  tab = open_world()
  watch(tab, 1500ms)
  expect specks(tab, 0.5, 18) >= 2
}

// How many of the pixels sampled to the right of a place and below it outshine the one above.
fn specks(tab: BrowserTab, x: F64, y: F64) -> Int {
  var found = 0
  for k in 0..12 {
    column = List.filled_by(30, row => brightness(look(tab, x + F64(k) * 0.3, y - F64(row) * 0.05)))
    for row in 1..column.size { found += Int(column[row] > column[row - 1] + 20) }
  }

  found
}

test "a dark fjord lies behind the west field, with mountains beyond it" {
  set_time_limit(120s)
  tab = open_world()
  expect brightness(look(tab, 1.5, 3)) < 110
  expect brightness(look(tab, 2, 8.5)) < brightness(look(tab, 21, 8.5)) - 30
}

test "painted houses stand on the hill" {
  set_time_limit(120s)
  tab = open_world()
  (red, teal) = (look(tab, 43.6, 2), look(tab, 38.2, 1.6))
  expect red.r > red.g + 80 and teal.g > teal.r + 60
}

fn is_red(color: TestColor) -> Bool { color.r > 200 and color.g < 120 }
fn is_green(color: TestColor) -> Bool { color.g > 200 and color.r < 120 }

test "the road starts clear under a green lamp, which turns red when the snow passes the mark" {
  set_time_limit(240s)
  tab = open_world()
  expect brightness(look(tab, 31.5, -2)) < brightness(look(tab, 25, -2)) - 50
  expect is_red(look(tab, 29, 0.65)) and not is_red(look(tab, 29, 0.35))
  expect is_green(look(tab, 29, 2.28)) and not is_red(look(tab, 29, 2.72))
  watch(tab, 26s)
  expect is_red(look(tab, 29, 2.72)) and not is_green(look(tab, 29, 2.28))
}
