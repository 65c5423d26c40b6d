import shading { Vec3, vec3 }
import test_tabs {
  BoundingBox, BrowserTab, TestColor, becomes_true, css, open_blank_tab, open_tab, role, wait,
}

with test_tabs

// A touch screen gets larger buttons.
fn open_window(width: Int, height: Int, has_touch: Bool = false) -> BrowserTab {
  tab = open_blank_tab()
  tab.add_gpu()
  if has_touch { tab.add_touch_screen() }
  tab.resize(width, height)
  tab.visit("/")
  tab.set_gpu_drawing(false)
  tab
}

// The window shows 20 pixels to the meter, with the ground 420 pixels down.
fn open_world() -> BrowserTab {
  tab = open_window(960, 600)
  watch(tab, 100ms)
  tab
}

// Drawing in software is slow, so only the last frames are drawn.
fn watch(tab: BrowserTab, time: Duration) {
  tab.set_gpu_drawing(false)
  tab.set_frame_rate(15)
  wait(time)
  tab.set_frame_rate(60)
  wait(70ms)
  tab.set_gpu_drawing(true)
  wait(35ms)
  tab.set_gpu_drawing(false)
}

fn brightness(color: TestColor) -> Int { (color.r + color.g + color.b) / 3 }

// The color at a place in the world, in meters.
fn look(tab: BrowserTab, x: F64, y: F64) -> TestColor {
  tab.color_at(css("canvas"), x * 20, 420 - y * 20)
}

fn road_depth(tab: BrowserTab) -> F64 {
  text = tab.texts(css(".depth"))[0]
  text.strip_prefix("Deepest ")?.strip_suffix(" cm, limit 50.0 cm")?.to_float()
    else panic("no depth is shown")
}

fn is_red(color: TestColor) -> Bool { color.r > 200 and color.g < 120 }
fn is_green(color: TestColor) -> Bool { color.g > 200 and color.r < 120 }

test "with no fence, a storm closes the road, and a truck waits until the plough has cleared it" {
  set_time_limit(40m)
  tab = open_world()
  expect brightness(look(tab, 31.5, -2)) < brightness(look(tab, 25, -2)) - 50
  expect is_red(look(tab, 29, 0.525)) and not is_red(look(tab, 29, 0.475))
  expect is_green(look(tab, 29, 2.28)) and not is_red(look(tab, 29, 2.72))
  expect tab.is_visible("Road open") and road_depth(tab) <= 50
  expect tab.is_visible("Open for 100% of the winter.")
  tap(tab, 13)  // This pulls up the only fence that's standing.
  watch(tab, 20s)
  expect tab.is_visible("Road closed") and road_depth(tab) > 50
  expect not tab.is_visible("Open for 100% of the winter.")
  expect is_red(look(tab, 29, 2.72)) and not is_green(look(tab, 29, 2.28))
  (truck, boom) = (look(tab, 30.1, 1.6), look(tab, 31.85, 1.26))
  expect truck.r > truck.b + 80 and boom.r > boom.b + 80

  watch(tab, 6s)
  expect tab.is_visible("Road open") and is_green(look(tab, 29, 2.28))
  plough = look(tab, 32, 1.6)
  expect plough.r > plough.b + 100
}

fn point_at(tab: BrowserTab, x: F64) { tab.point_at(css("canvas"), x * 20, 300) }

fn tap(tab: BrowserTab, x: F64) {
  point_at(tab, x)
  tab.pointer_down()
  tab.pointer_up()
  watch(tab, 50ms)
}

fn stock(tab: BrowserTab) -> List<Text> { tab.texts(css(".in-hand, .price")) }

// Those delivered, in fences and lost.
fn slats(tab: BrowserTab) -> List<Text> { tab.texts(css(".slats dd")) }

fn ledger(tab: BrowserTab) -> List<Int> {
  tab.texts(css(".ledger dd")).filter_map(text => text.replace(",", "").to_int())
}

test "the ledger on the page adds up, beside the weather and the forecast" {
  set_time_limit(10m)
  tab = open_world()
  expect 0 < ledger(tab)[0] < 300 and ledger(tab)[1] > 50_000 and ledger(tab)[2] == 0
  watch(tab, 6s)
  expect tab.texts(css(".ledger dt")) == ["Flakes airborne", "Lying", "Counted out", "Blew in"]
  counts = ledger(tab)
  expect counts.all(count => count > 0) and counts[..3].sum() == counts[3]
  expect tab.is_visible("Storm 5: 13 m/s from the west")
  expect tab.is_visible("The next storm is due from the west.")
}

fn drag(tab: BrowserTab, from: F64, to: F64) {
  point_at(tab, from)
  tab.pointer_down()
  for k in 1..=4 { point_at(tab, from + (to - from) * F64(k) / 4) }
  tab.pointer_up()
}

test "a drag raises a gale in its own direction, which dims the sky, and sets no fence" {
  set_time_limit(10m)
  tab = open_world()
  (supply, glow) = (tab.texts(css(".supply")), look(tab, 20, 7.5))
  drag(tab, 44, 4)
  watch(tab, 6s)
  expect tab.is_visible("Storm 6: 28 m/s from the east")
  expect look(tab, 20, 7.5).r < glow.r - 40
  expect tab.texts(css(".supply")) == supply
}

// The part of a window that drifts would fill if they were this many meters deep.
fn drifts(width: Int, height: Int, meters: F64) -> BoundingBox {
  deep = meters * max(F64(width) / 48, F64(height) / 64)
  BoundingBox { x: 0, y: F64(height) * 0.7 - deep, width: F64(width), height: deep }
}

// Whether no two of these overlap.
fn are_apart(boxes: [BoundingBox]) -> Bool {
  boxes.all(box => boxes.count(other => other.overlaps(box)) == 1)
}

// Which of the first six storms' tints a color is most like, however brightly it's lit.
fn nearest_tint(color: TestColor) -> Int {
  tints = [
    hue(79, 143, 208), hue(251, 230, 176), hue(98, 196, 196), hue(185, 226, 251),
    hue(157, 143, 220), hue(246, 193, 207),
  ]
  seen = hue(color.r, color.g, color.b)
  [1, 2, 3, 4, 5, 6].max_by(storm => tints[storm - 1].dot(seen)) else panic("there are no tints")
}

fn hue(r: Int, g: Int, b: Int) -> Vec3 { vec3(F32(r), F32(g), F32(b)).normalize_or_zero() }

test "the winter can be paused, hurried and begun again" {
  set_time_limit(10m)
  tab = open_world()
  tab.click("Pause")
  before = ledger(tab)[3]
  wait(1s)
  expect ledger(tab)[3] == before

  // This storm brings about 750 flakes a second.
  tab.click("Hurry")
  wait(1s)
  expect 2100 < ledger(tab)[3] - before < 2500

  tab.click("Pause")
  tab.click("New winter")
  tab.click("Start")
  wait(50ms)
  expect ledger(tab)[0] == 0 and ledger(tab)[3] < before
}

test "the report counts down the winter's own time, and the help says how long it is" {
  set_time_limit(20m)
  tab = open_window(960, 600)
  wait(50ms)
  expect tab.texts(role(:timer)) == ["10:00 left"]
  tab.set_frame_rate(20)  // With fewer frames, the winter falls behind the page's clock.
  wait(18.45s)
  expect tab.texts(role(:timer)) == ["9:42 left"]
  tab.click("Pause")
  wait(5s)
  expect tab.texts(role(:timer)) == ["9:42 left"]
  tab.click("Hurry")
  wait(2s)
  expect tab.texts(role(:timer)) == ["9:36 left"]

  // A screen reader would read out each second if it were in a status.
  expect not tab.has_text(role(:status), "left")
  tab.click("Help")
  expect tab.has_text(role(:dialog), "A winter lasts 10 minutes.")
}

// With a cut open, no panel covers another, or the drifts.
fn expect_panels_apart(tab: BrowserTab) {
  for (width, height) in [(568, 320), (390, 800), (600, 800), (960, 600)] {
    tab.resize(width, height)
    wait(50ms)
    boxes = tab.bounding_boxes(css(".panel")) + [drifts(width, height, 4)]
    expect (width, height, tab.count(css(".stripes")), are_apart(boxes)) == (width, height, 1, true)
  }
}

test "when a winter is over, the report says so, and only a cut or a new winter does anything" {
  set_time_limit(60m)
  tab = open_window(960, 600)
  wait(50ms)
  tab.click("Hurry")
  tab.set_frame_rate(20)
  wait(199.1s)
  expect tab.texts(role(:timer)) == ["0:03 left"] and tab.count(css(".hint")) == 1
  expect tab.has_text(css(".weather"), "Lull") and tab.attribute(css(".ending"), "role") == "status"
  expect not tab.has_text(css(".report"), "over")

  wait(2s)
  report = tab.texts(css(".report p"))
  expect report[1..] == [
    "The winter is over. The road was open for 63% of it. 31 trucks got through. No medal: bronze takes 70%.",
  ]
  expect tab.count(role(:status), showing: "63%") == 1
  expect stock(tab)[0] == "22 slats in hand" and slats(tab) == ["10", "12", "0"]
  expect tab.count(role(:timer)) == 0 and tab.count(css(".hint")) == 0
  (counts, supply) = (ledger(tab), tab.texts(css(".supply")))
  expect counts[..3].sum() == counts[3]

  toast = css("[data-kind]", showing: "The winter is over.")
  for x in [20.0, 13.0] {
    point_at(tab, x)
    tab.pointer_down()
    tab.pointer_up()
    wait(100ms)
    expect tab.count(toast) == 1
    wait(6s)
    expect tab.count(toast) == 0
  }

  drag(tab, 44, 4)
  wait(8s)
  expect ledger(tab) == counts and tab.texts(css(".supply")) == supply
  expect tab.texts(css(".report p")) == report

  tab.click("Cut")
  tap(tab, 15)
  expect tab.is_visible("14 stripes at the flag")
  expect tab.texts(css(".stripes li"))[8..10]
    == ["Storm 6: 54.0 cm of ice", "Storm 5: 80.0 cm of ice"]
  expect [1.7, 1.0].map(y => nearest_tint(look(tab, 15.25, y))) == [6, 5]
  expect_panels_apart(tab)

  tab.click("Fence")
  tab.click("New winter")
  tab.click("Start")
  wait(50ms)
  expect tab.texts(role(:timer)) == ["10:00 left"] and not tab.has_text(css(".report"), "over")
  expect stock(tab)[0] == "12 slats in hand" and slats(tab) == ["0", "12", "0"]
  expect not tab.has_text(css(".report"), "medal")
  tap(tab, 20)
  expect tab.is_visible("3 fences left")
}

test "calming two storms makes a winter practice, until a new one is begun" {
  set_time_limit(20m)
  tab = open_window(960, 600)
  tab.set_frame_rate(20)
  wait(1s)
  tab.press("q")
  wait(39s)
  tab.press("q")
  wait(1s)
  expect not tab.has_text(css(".report"), "Practice")
  wait(2s)
  expect tab.texts(css(".ending")) == ["Practice: you calmed the storms."]
  expect tab.texts(role(:timer)) == ["9:17 left"]
  for key in ["p", "c", "s"] { tab.press(key) }
  wait(100ms)
  expect_panels_apart(tab)

  tab.click("New winter")
  tab.click("Start")
  wait(100ms)
  expect not tab.has_text(css(".report"), "Practice")
}

test "the hint names what gold takes, and the help explains slats, medals and practice" {
  set_time_limit(10m)
  tab = open_window(960, 600)
  wait(50ms)
  expect tab.has_text(css(".hint"), "90% wins gold")
  tab.click("Help")
  for words in [
    "Every third truck that gets through delivers one.",
    "gold from 90%, silver from 80% and bronze from 70%.",
    "for more than 10 seconds in all, the winter is only practice",
  ] {
    expect tab.has_text(role(:dialog), words)
  }
}
