import shading { Vec3, vec3 }
import test_tabs {
  BoundingBox, BrowserTab, TestColor, becomes_true, css, open_blank_tab, open_tab, role, wait,
}

with test_tabs

// A touch screen gets larger buttons.
fn open_window(width: Int, height: Int, has_touch: Bool = false) -> BrowserTab {
  tab = open_blank_tab()
  tab.add_gpu()
  if has_touch { tab.add_touch_screen() }
  tab.resize(width, height)
  tab.visit("/")
  tab.set_gpu_drawing(false)
  tab
}

// The window shows 20 pixels to the meter, with the ground 420 pixels down.
fn open_world() -> BrowserTab {
  tab = open_window(960, 600)
  watch(tab, 100ms)
  tab
}

// Drawing in software is slow, so only the last frames are drawn.
fn watch(tab: BrowserTab, time: Duration) {
  tab.set_gpu_drawing(false)
  tab.set_frame_rate(15)
  wait(time)
  tab.set_frame_rate(60)
  wait(70ms)
  tab.set_gpu_drawing(true)
  wait(35ms)
  tab.set_gpu_drawing(false)
}

fn brightness(color: TestColor) -> Int { (color.r + color.g + color.b) / 3 }

// The color at a place in the world, in meters.
fn look(tab: BrowserTab, x: F64, y: F64) -> TestColor {
  tab.color_at(css("canvas"), x * 20, 420 - y * 20)
}

fn road_depth(tab: BrowserTab) -> F64 {
  text = tab.texts(css(".depth"))[0]
  text.strip_prefix("Deepest ")?.strip_suffix(" cm, limit 50.0 cm")?.to_float()
    else panic("no depth is shown")
}

fn is_red(color: TestColor) -> Bool { color.r > 200 and color.g < 120 }
fn is_green(color: TestColor) -> Bool { color.g > 200 and color.r < 120 }

test "with no fence, a storm closes the road, and a truck waits until the plough has cleared it" {
  set_time_limit(40m)
  tab = open_world()
  expect brightness(look(tab, 31.5, -2)) < brightness(look(tab, 25, -2)) - 50
  expect is_red(look(tab, 29, 0.525)) and not is_red(look(tab, 29, 0.475))
  expect is_green(look(tab, 29, 2.28)) and not is_red(look(tab, 29, 2.72))
  expect tab.is_visible("Road open") and road_depth(tab) <= 50
  expect tab.is_visible("Open for 100% of the winter.")
  tap(tab, 13)  // This pulls up the only fence that's standing.
  watch(tab, 20s)
  expect tab.is_visible("Road closed") and road_depth(tab) > 50
  expect not tab.is_visible("Open for 100% of the winter.")
  expect is_red(look(tab, 29, 2.72)) and not is_green(look(tab, 29, 2.28))
  (truck, boom) = (look(tab, 30.1, 1.6), look(tab, 31.85, 1.26))
  expect truck.r > truck.b + 80 and boom.r > boom.b + 80

  watch(tab, 6s)
  expect tab.is_visible("Road open") and is_green(look(tab, 29, 2.28))
  plough = look(tab, 32, 1.6)
  expect plough.r > plough.b + 100
}

fn point_at(tab: BrowserTab, x: F64) { tab.point_at(css("canvas"), x * 20, 300) }

fn tap(tab: BrowserTab, x: F64) {
  point_at(tab, x)
  tab.pointer_down()
  tab.pointer_up()
  watch(tab, 50ms)
}

fn stock(tab: BrowserTab) -> List<Text> { tab.texts(css(".in-hand, .price")) }

// Those delivered, in fences and lost.
fn slats(tab: BrowserTab) -> List<Text> { tab.texts(css(".slats dd")) }

fn choose_fence(tab: BrowserTab, height: Int, gap: Int) {
  tab.type("Fence height", "{height}")
  tab.type("Gap width", "{gap}")
}

// This draws nothing, and so is quicker than `tap`.
fn tap_unseen(tab: BrowserTab, x: F64) {
  point_at(tab, x)
  tab.pointer_down()
  tab.pointer_up()
  wait(50ms)
}

fn latest_toast(tab: BrowserTab) -> List<Text> { tab.texts(css(".toast > :first-child")) }

// Presses U, and returns what the page says.
fn undo_by_key(tab: BrowserTab) -> List<Text> {
  tab.press("u")
  wait(100ms)
  latest_toast(tab)
}

// `x` is in pixels.
fn pull_by_finger(tab: BrowserTab, x: F64) {
  tab.finger_down(css("canvas"), x, 200)
  tab.finger_up()
  wait(500ms)
}

test "on a phone, Undo shows with the pull's message and the slats, until a new winter" {
  set_time_limit(20m)
  (width, height, x) = each((568, 320, 154.0), (390, 800, 82.0))  // The fence at 13 m is at x.
  tab = open_window(width, height, has_touch: true)
  wait(50ms)
  tab.tap("Pause")
  wait(500ms)  // A button shrinks for a moment when it's pressed.
  controls = tab.bounding_boxes(css(".toolbar button, .toolbar label, .stock"))
  pull_by_finger(tab, x)
  expect latest_toast(tab) == ["4 slats back, 3 lost in the snow."]
  expect tab.is_visible("16 slats in hand")
  parts = tab.bounding_boxes(css(".undo, .toast, .toolbar"))
  expect parts.count(part => contains(below_ground(width, height), part)) == 3 and are_apart(parts)
  expect tab.bounding_boxes(css(".toolbar button:not(.undo), .toolbar label, .stock")) == controls

  tab.tap("Undo")
  wait(100ms)
  expect latest_toast(tab) == ["The fence is back."] and tab.is_visible("12 slats in hand")

  pull_by_finger(tab, x)
  tab.tap("New winter")
  expect tab.count(css(".undo")) == 1
  tab.tap("Start")
  wait(100ms)
  expect not tab.is_visible("Undo") and undo_by_key(tab) == ["There's nothing to undo."]
}

test "in windows of many sizes, Undo is a finger wide and high, and nothing covers anything" {
  set_time_limit(20m)
  tab = open_window(960, 600, has_touch: each(false, true))
  wait(50ms)

  // This brings up the longest toast, a cut's list and both edges' marks.
  tab.click("Pause")
  choose_fence(tab, 100, 60)
  for x in [13.0, 18, 20, 22, 24, 26, 40] { tap_unseen(tab, x) }
  for key in ["c", "s", "z"] { tab.press(key) }
  wait(500ms)
  for (width, height) in [
    (568, 320), (667, 320), (568, 361), (844, 390), (769, 481), (600, 567), (1249, 480),
    (1300, 700), (1600, 900), (375, 667), (390, 800), (600, 800),
  ] {
    tab.resize(width, height)
    boxes = tab.bounding_boxes(css(".panel, .toast, .undo"))
    expect (width, height, boxes.size, are_apart(boxes)) == (width, height, 8, true)
    row = tab.bounding_boxes(css(".toast, .undo"))
    clear = row.count(part => contains(below_ground(width, height), part))
    button = tab.bounding_box("Undo")
    expect (width, height, clear, min(button.width, button.height) >= 44)
      == (width, height, 2, true)
  }
}

fn ledger(tab: BrowserTab) -> List<Int> {
  tab.texts(css(".ledger dd")).filter_map(text => text.replace(",", "").to_int())
}

test "the ledger on the page adds up, beside the weather and the forecast" {
  set_time_limit(10m)
  tab = open_world()
  expect 0 < ledger(tab)[0] < 300 and ledger(tab)[1] > 50_000 and ledger(tab)[2] == 0
  watch(tab, 6s)
  expect tab.texts(css(".ledger dt")) == ["Flakes airborne", "Lying", "Counted out", "Blew in"]
  counts = ledger(tab)
  expect counts.all(count => count > 0) and counts[..3].sum() == counts[3]
  expect tab.is_visible("Storm 5: 13 m/s from the west")
  expect tab.is_visible("The next storm is due from the west.")
}

fn drag(tab: BrowserTab, from: F64, to: F64) {
  point_at(tab, from)
  tab.pointer_down()
  for k in 1..=4 { point_at(tab, from + (to - from) * F64(k) / 4) }
  tab.pointer_up()
}

test "a drag raises a gale in its own direction, which dims the sky, and sets no fence" {
  set_time_limit(10m)
  tab = open_world()
  (supply, glow) = (tab.texts(css(".supply")), look(tab, 20, 7.5))
  drag(tab, 44, 4)
  watch(tab, 6s)
  expect tab.is_visible("Storm 6: 28 m/s from the east")
  expect look(tab, 20, 7.5).r < glow.r - 40
  expect tab.texts(css(".supply")) == supply
}

fn open_cut(width: Int, height: Int) -> BrowserTab {
  tab = open_window(width, height)
  for key in ["c", "s"] { tab.press(key) }
  wait(50ms)
  tab
}

// The part of a window that drifts would fill if they were this many meters deep.
fn drifts(width: Int, height: Int, meters: F64) -> BoundingBox {
  deep = meters * max(F64(width) / 48, F64(height) / 64)
  BoundingBox { x: 0, y: F64(height) * 0.7 - deep, width: F64(width), height: deep }
}

test "on a phone that's held sideways, a cut's list doesn't hide the autumn's drift" {
  set_time_limit(10m)
  expect not open_cut(667, 320).bounding_box(css(".stripes")).overlaps(drifts(667, 320, 2))
}

test "on a small phone that's held sideways, a cut and the road show, and every control works" {
  set_time_limit(20m)
  width = each(568, 667)
  tab = open_window(width, 320, has_touch: true)
  wait(50ms)
  tab.click("Cut")
  tab.point_at(css("canvas"), F64(width) * 6 / 48, 205)
  tab.pointer_down()
  tab.pointer_up()
  wait(50ms)
  expect tab.texts(css(".stripes li")).last()?.starts_with("Storm 1: ") == true
  expect not tab.bounding_boxes(css(".panel")).any(panel => panel.overlaps(drifts(width, 320, 3)))

  for label in ["Fill in", "Fence", "Pause", "Hurry", "Help", "Back to the snow", "New winter"] {
    tab.click(label)
  }

  tab.click("Start")
  for label in ["Fence height", "Gap width"] {
    slider = tab.bounding_box(label)
    tab.point_at(label, slider.width - 2, slider.height / 2)
    tab.pointer_down()
    tab.pointer_up()
  }

  expect tab.texts(css("output")) == ["4.0 m", "60 cm"]
}

test "in windows of many sizes, a cut's list is clear of the drifts and the other panels" {
  set_time_limit(20m)
  tab = open_cut(960, 600)
  for width in [390, 568, 667, 767, 769, 960, 1248, 1249, 1600] {
    for height in [320, 390, 480, 481, 640, 641, 900] {
      // No screen is a strip, or that small both ways.
      if width * 2 > height * 5 or (width < 500 and height < 600) { continue }
      tab.resize(width, height)
      list = tab.bounding_box(css(".stripes"))
      others = tab.bounding_boxes(css(".report, .counts, .toolbar")) + [drifts(width, height, 6)]
      expect (width, height, others.count(other => other.overlaps(list))) == (width, height, 0)
      expect list.x + list.width <= F64(width) and list.y + list.height <= F64(height)
    }
  }
}

fn contains(outer: BoundingBox, inner: BoundingBox) -> Bool {
  outer.x <= inner.x
    and inner.x + inner.width <= outer.x + outer.width
    and outer.y <= inner.y
    and inner.y + inner.height <= outer.y + outer.height
}

test "in any sideways window, the toolbar and its hint are below the ground's line, and in reach" {
  set_time_limit(40m)
  tab = open_window(960, 600, has_touch: each(false, true))
  wait(50ms)
  for width in [568, 600, 667, 768, 769, 844, 1249, 1600] {
    for height in [320, 360, 480, 481, 567, 640, 641, 900] {
      if width <= height { continue }
      tab.resize(width, height)
      below = below_ground(width, height)
      parts = tab.bounding_boxes(css(".toolbar, .hint"))
      expect (width, height, parts.count(part => contains(below, part))) == (width, height, 2)

      // No control is squeezed too small for a finger, or lies over another.
      controls = tab.bounding_boxes(css(".toolbar button, .toolbar label, .stock"))
      usable = controls.count(
        control => contains(parts[0], control)
          and control.width >= 32
          and controls.count(other => other.overlaps(control)) == 1
      )
      expect (width, height, usable) == (width, height, 9)
      expect tab.bounding_boxes(css("input")).all(slider => slider.width >= 70)
      expect not tab.overflows_horizontally(css(".stock"))
    }
  }
}

fn below_ground(width: Int, height: Int) -> BoundingBox {
  ground = F64(height) * 0.7 + 4
  BoundingBox { x: 0, y: ground, width: F64(width), height: F64(height) - ground }
}

// Whether no two of these overlap.
fn are_apart(boxes: [BoundingBox]) -> Bool {
  boxes.all(box => boxes.count(other => other.overlaps(box)) == 1)
}

test "however many toasts there are, the latest shows between the ground's line and the toolbar" {
  set_time_limit(20m)
  tab = open_window(960, 600, has_touch: each(false, true))
  wait(50ms)
  tab.click("Pause")
  choose_fence(tab, 100, 60)
  for x in [13.0, 18, 20, 22, 24, 26, 40, 31, 42] { tap_unseen(tab, x) }
  wait(500ms)
  expect tab.texts(css(".toast > :first-child"))
    == ["You have no fences left. Tap one to pull it up, or let the snow bury one."]
  for (width, height) in [(568, 320), (844, 390), (769, 481), (960, 600), (375, 667), (390, 800)] {
    tab.resize(width, height)
    parts = tab.bounding_boxes(css(".toolbar, .toast"))
    clear = parts.count(part => contains(below_ground(width, height), part))
    expect (width, height, clear, are_apart(parts)) == (width, height, 2, true)
  }
}

// Which of the first six storms' tints a color is most like, however brightly it's lit.
fn nearest_tint(color: TestColor) -> Int {
  tints = [
    hue(79, 143, 208), hue(251, 230, 176), hue(98, 196, 196), hue(185, 226, 251),
    hue(157, 143, 220), hue(246, 193, 207),
  ]
  seen = hue(color.r, color.g, color.b)
  [1, 2, 3, 4, 5, 6].max_by(storm => tints[storm - 1].dot(seen)) else panic("there are no tints")
}

fn hue(r: Int, g: Int, b: Int) -> Vec3 { vec3(F32(r), F32(g), F32(b)).normalize_or_zero() }

test "the winter can be paused, hurried and begun again" {
  set_time_limit(10m)
  tab = open_world()
  tab.click("Pause")
  before = ledger(tab)[3]
  wait(1s)
  expect ledger(tab)[3] == before

  // This storm brings about 750 flakes a second.
  tab.click("Hurry")
  wait(1s)
  expect 2100 < ledger(tab)[3] - before < 2500

  tab.click("Pause")
  tab.click("New winter")
  tab.click("Start")
  wait(50ms)
  expect ledger(tab)[0] == 0 and ledger(tab)[3] < before
}

test "the report counts down the winter's own time, and the help says how long it is" {
  set_time_limit(20m)
  tab = open_window(960, 600)
  wait(50ms)
  expect tab.texts(role(:timer)) == ["10:00 left"]
  tab.set_frame_rate(20)  // With fewer frames, the winter falls behind the page's clock.
  wait(18.45s)
  expect tab.texts(role(:timer)) == ["9:42 left"]
  tab.click("Pause")
  wait(5s)
  expect tab.texts(role(:timer)) == ["9:42 left"]
  tab.click("Hurry")
  wait(2s)
  expect tab.texts(role(:timer)) == ["9:36 left"]

  // A screen reader would read out each second if it were in a status.
  expect not tab.has_text(role(:status), "left")
  tab.click("Help")
  expect tab.has_text(role(:dialog), "A winter lasts 10 minutes.")
}

// With a cut open, no panel covers another, or the drifts.
fn expect_panels_apart(tab: BrowserTab) {
  for (width, height) in [(568, 320), (390, 800), (600, 800), (960, 600)] {
    tab.resize(width, height)
    wait(50ms)
    boxes = tab.bounding_boxes(css(".panel")) + [drifts(width, height, 4)]
    expect (width, height, tab.count(css(".stripes")), are_apart(boxes)) == (width, height, 1, true)
  }
}

test "when a winter is over, the report says so, and only a cut or a new winter does anything" {
  set_time_limit(60m)
  tab = open_window(960, 600)
  wait(50ms)
  tab.click("Hurry")
  tab.set_frame_rate(20)
  wait(199.1s)
  expect tab.texts(role(:timer)) == ["0:03 left"] and tab.count(css(".hint")) == 1
  expect tab.has_text(css(".weather"), "Lull") and tab.attribute(css(".ending"), "role") == "status"
  expect not tab.has_text(css(".report"), "over")

  wait(2s)
  report = tab.texts(css(".report p"))
  expect report[1..] == [
    "The winter is over. The road was open for 63% of it. 31 trucks got through. No medal: bronze takes 70%.",
  ]
  expect tab.count(role(:status), showing: "63%") == 1
  expect stock(tab)[0] == "22 slats in hand" and slats(tab) == ["10", "12", "0"]
  expect tab.count(role(:timer)) == 0 and tab.count(css(".hint")) == 0
  (counts, supply) = (ledger(tab), tab.texts(css(".supply")))
  expect counts[..3].sum() == counts[3]

  toast = css("[data-kind]", showing: "The winter is over.")
  for x in [20.0, 13.0] {
    point_at(tab, x)
    tab.pointer_down()
    tab.pointer_up()
    wait(100ms)
    expect tab.count(toast) == 1
    wait(6s)
    expect tab.count(toast) == 0
  }

  drag(tab, 44, 4)
  wait(8s)
  expect ledger(tab) == counts and tab.texts(css(".supply")) == supply
  expect tab.texts(css(".report p")) == report

  tab.click("Cut")
  tap(tab, 15)
  expect tab.is_visible("14 stripes at the flag")
  expect tab.texts(css(".stripes li"))[8..10]
    == ["Storm 6: 54.0 cm of ice", "Storm 5: 80.0 cm of ice"]
  expect [1.7, 1.0].map(y => nearest_tint(look(tab, 15.25, y))) == [6, 5]
  expect_panels_apart(tab)

  tab.click("Fence")
  tab.click("New winter")
  tab.click("Start")
  wait(50ms)
  expect tab.texts(role(:timer)) == ["10:00 left"] and not tab.has_text(css(".report"), "over")
  expect stock(tab)[0] == "12 slats in hand" and slats(tab) == ["0", "12", "0"]
  expect not tab.has_text(css(".report"), "medal")
  tap(tab, 20)
  expect tab.is_visible("3 fences left")
}

test "calming two storms makes a winter practice, until a new one is begun" {
  set_time_limit(20m)
  tab = open_window(960, 600)
  tab.set_frame_rate(20)
  wait(1s)
  tab.press("q")
  wait(39s)
  tab.press("q")
  wait(1s)
  expect not tab.has_text(css(".report"), "Practice")
  wait(2s)
  expect tab.texts(css(".ending")) == ["Practice: you calmed the storms."]
  expect tab.texts(role(:timer)) == ["9:17 left"]
  for key in ["p", "c", "s"] { tab.press(key) }
  wait(100ms)
  expect_panels_apart(tab)

  tab.click("New winter")
  tab.click("Start")
  wait(100ms)
  expect not tab.has_text(css(".report"), "Practice")
}

test "the hint names what gold takes, and the help explains slats, medals and practice" {
  set_time_limit(10m)
  tab = open_window(960, 600)
  wait(50ms)
  expect tab.has_text(css(".hint"), "90% wins gold")
  tab.click("Help")
  for words in [
    "Every third truck that gets through delivers one.",
    "gold from 90%, silver from 80% and bronze from 70%.",
    "for more than 10 seconds in all, the winter is only practice",
  ] {
    expect tab.has_text(role(:dialog), words)
  }
}

fn marks_shown(tab: BrowserTab) -> List<Str> {
  ["west", "east"].filter(edge => tab.is_visible("Look further {edge}"))
}

test "a sideways window is only marked while it's zoomed in, and the marks cover nothing" {
  set_time_limit(20m)
  tab = open_window(960, 600, has_touch: each(false, true))
  wait(50ms)
  expect marks_shown(tab).is_empty()

  // This brings up the longest toast and a cut's list.
  tab.click("Pause")
  choose_fence(tab, 100, 60)
  for x in [18.0, 20, 22, 24, 26] { tap_unseen(tab, x) }
  for key in ["c", "s", "z"] { tab.press(key) }
  wait(500ms)
  for (width, height) in [(568, 320), (844, 390), (769, 481), (1249, 480), (1600, 900)] {
    tab.resize(width, height)
    boxes = tab.bounding_boxes(css(".panel, .toast"))
    expect (width, height, boxes.size, are_apart(boxes)) == (width, height, 7, true)
  }

  tab.resize(568, 320)
  expect tab.bounding_boxes(css(".edge")).count(mark => contains(below_ground(568, 320), mark)) == 2
  tab.press("x")
  wait(50ms)
  expect marks_shown(tab).is_empty()
}

// The toolbar and whatever is over it are below the ground's line, and nothing covers anything.
fn expect_field_clear(tab: BrowserTab, width: Int, height: Int, parts: Int) {
  low = tab.bounding_boxes(css(".toolbar, .hint, .toast, .undo"))
  clear = low.count(part => contains(below_ground(width, height), part))
  all = tab.bounding_boxes(css(".panel, .hint, .toast, .undo"))
  expect (width, height, clear, are_apart(all)) == (width, height, parts, true)
}

const no_fences_left = "You have no fences left. Tap one to pull it up, or let the snow bury one."

test "on a small upright phone, the hint, a toast and Undo leave the road, drift and arrows in view" {
  set_time_limit(20m)
  (width, height) = each((360, 640), (320, 550), (320, 568), (375, 553))
  tab = open_window(width, height, has_touch: true)
  wait(50ms)
  tab.tap("Pause")
  expect_field_clear(tab, width, height, 2)

  // The window is 64 m high, and 22 m is in its middle.
  pull_by_finger(tab, F64(width) / 2 - 9 * F64(height) / 64)
  expect latest_toast(tab) == ["4 slats back, 3 lost in the snow."]
  expect_field_clear(tab, width, height, 3)

  choose_fence(tab, 100, 60)
  for x in [16.0, 18, 20, 22, 24, 26] {
    pull_by_finger(tab, F64(width) / 2 + (x - 22) * F64(height) / 64)
  }

  expect latest_toast(tab) == [no_fences_left] and tab.is_visible("6 slats in hand")
  expect_field_clear(tab, width, height, 3)
  expect marks_shown(tab) == ["west", "east"] and tab.bounding_box("Undo").height == 44
}

// These lie on both sides of each size at which the layout changes.
fn upright_windows() -> List<(Int, Int)> {
  widths = [320, 344, 375, 412, 480, 544, 545, 600, 640, 641, 700, 768, 769, 1000, 1249]
  heights = [550, 600, 640, 641, 700, 799, 800, 1024, 1300]
  widths.flat_map(width => heights.filter(height => height >= width).map(height => (width, height)))
}

test "in any upright window, the controls are clear of the field and each other, and fit a finger" {
  set_time_limit(40m)
  has_touch = each(false, true)
  tab = open_window(960, 600, has_touch: has_touch)
  wait(50ms)
  tab.click("Pause")
  wait(500ms)
  for (width, height) in upright_windows() {
    tab.resize(width, height)
    expect_field_clear(tab, width, height, 2)
  }

  // This brings up Undo, the longest toast, a cut's list and both edges' marks.
  tab.resize(960, 600)
  wait(50ms)
  choose_fence(tab, 100, 60)
  for x in [13.0, 18, 20, 22, 24, 26, 40] { tap_unseen(tab, x) }
  for key in ["c", "s", "z"] { tab.press(key) }
  wait(500ms)
  expect latest_toast(tab) == [no_fences_left] and tab.count(css(".stripes, .edge")) == 3
  for (width, height) in upright_windows() {
    tab.resize(width, height)
    expect_field_clear(tab, width, height, 3)
    controls = tab.bounding_boxes(css(".toolbar button, .toolbar label, .stock"))
    usable = controls.count(
      control => contains(below_ground(width, height), control)
        and control.width >= (if has_touch { 44 } else { 32 })
        and control.height >= (if has_touch { 38 } else { 24 })
    )
    expect (width, height, usable, are_apart(controls)) == (width, height, 10, true)
    expect tab.bounding_boxes(css("input")).all(slider => slider.width >= 70)
  }
}
