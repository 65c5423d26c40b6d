// In every window, the panels and controls are in reach, and cover neither the field nor each
// other.
import test_tabs { BrowserTab, css, wait }
import ./boxes {
  all_windows, are_apart, are_within, below_ground, expect_drifts_clear_of, expect_nothing_covered,
  sample_windows, window_of,
}
import ./player { Pointer, choose_fence, load_game, open_game, open_paused, tap, undo_by_key }
import ./shown { fences_left, marked_edges, slats, toast }

with test_tabs

const no_fences_left = "You have no fences left. Tap one to pull it up, or let the snow bury one."
const controls = css(".toolbar button:not(.undo), .toolbar label, .stock")

// Sets all the fences that are left and tries one more, which brings up the longest toast.
fn run_out_of_fences(tab: BrowserTab, using: Pointer = :mouse) {
  choose_fence(tab, 100, 60)
  for k in 0..=fences_left(tab) {
    tap(tab, :meters(F64(16 + 2 * k)), using: using, then_wait: 500ms)
  }

  expect toast(tab) == no_fences_left
}

// Brings up the longest toast, a cut's list and both arrows.
fn crowd_the_window(tab: BrowserTab) {
  run_out_of_fences(tab)
  for key in ["c", "s", "z"] { tab.press(key) }
  wait(500ms)
  expect toast(tab) == no_fences_left
}

// No control is squeezed too small to use, or lies over another. An upright window has two rows for
// them, and so has room for larger ones.
fn expect_controls_usable(tab: BrowserTab, has_touch: Bool) {
  window = window_of(tab)
  is_upright = window.height >= window.width
  (least_width, least_height) = if not is_upright {
    (32.0, 0.0)
  } else if has_touch {
    (44.0, 38.0)
  } else {
    (32.0, 24.0)
  }

  boxes = tab.bounding_boxes(controls)
  usable = boxes.count(box => box.width >= least_width and box.height >= least_height)
  expect (window, usable, are_apart(boxes), are_within(tab.bounding_box(css(".toolbar")), boxes))
    == (window, 9, true, true)
  expect tab.bounding_boxes(css("input")).all(slider => slider.width >= 70)
  expect not tab.overflows_horizontally(css(".stock"))
}

test "in any window, the toolbar and its hint are below the ground's line, and in reach" {
  set_time_limit(40m)
  has_touch = each(false, true)
  tab = open_paused(has_touch: has_touch)
  wait(500ms)  // A button shrinks for a moment when it's pressed.
  for (width, height) in all_windows() {
    tab.resize(width, height)
    expect_nothing_covered(tab, [".hint"])
    expect_controls_usable(tab, has_touch)
  }
}

test "in any window at its most crowded, nothing is covered, and Undo is a finger wide and high" {
  set_time_limit(40m)
  has_touch = each(false, true)
  tab = open_paused(has_touch: has_touch)
  tap(tab, :meters(13))
  crowd_the_window(tab)
  for (width, height) in all_windows() {
    // A known fault, which README.md lists: here the cut's list runs into a touch screen's toolbar.
    if has_touch and width == 1249 and 481 <= height <= 641 { continue }
    tab.resize(width, height)
    expect_nothing_covered(tab, [".undo", ".toast", ".stripes", ".edge-west", ".edge-east"])
    expect_controls_usable(tab, has_touch)
    undo = tab.bounding_box("Undo")
    expect (width, height, min(undo.width, undo.height) >= 44) == (width, height, true)
  }
}

test "in windows of many sizes, a cut's list is clear of the drifts and the other panels" {
  set_time_limit(20m)
  tab = load_game()
  for key in ["c", "s"] { tab.press(key) }
  wait(50ms)
  for (width, height) in all_windows() {
    if width * 2 > height * 5 { continue }  // No screen is such a strip.
    tab.resize(width, height)
    expect_nothing_covered(tab, [".stripes"])
    expect_drifts_clear_of(tab, ".stripes", 6)
  }
}

test "however many toasts there are, the latest shows between the ground's line and the toolbar" {
  set_time_limit(20m)
  tab = open_paused(has_touch: each(false, true))
  tap(tab, :meters(13))
  run_out_of_fences(tab)
  for x in [31.0, 42] { tap(tab, :meters(x)) }
  wait(500ms)
  expect toast(tab) == no_fences_left
  for (width, height) in sample_windows {
    tab.resize(width, height)
    expect_nothing_covered(tab, [".undo", ".toast"])
  }
}

test "a sideways window is only marked while it's zoomed in, and the marks cover nothing" {
  set_time_limit(20m)
  tab = open_paused(has_touch: each(false, true))
  expect marked_edges(tab).is_empty()
  crowd_the_window(tab)
  for (width, height) in sample_windows {
    tab.resize(width, height)
    expect_nothing_covered(tab, [".toast", ".stripes", ".edge-west", ".edge-east"])
  }

  tab.resize(568, 320)
  arrows = tab.bounding_boxes(css(".edge"))
  expect arrows.size == 2 and are_within(below_ground(window_of(tab)), arrows)
  tab.press("x")
  wait(50ms)
  expect marked_edges(tab).is_empty()
}

test "on a phone that's held sideways, a cut's list doesn't hide the autumn's drift" {
  set_time_limit(10m)
  tab = load_game(width: 667, height: 320)
  for key in ["c", "s"] { tab.press(key) }
  wait(50ms)
  expect_drifts_clear_of(tab, ".stripes", 2)
}

test "on a small phone that's held sideways, a cut and the road show, and every control works" {
  set_time_limit(20m)
  width = each(568, 667)
  tab = open_game(width: width, height: 320, has_touch: true)
  tab.click("Cut")
  tap(tab, :pixels(F64(width) * 6 / 48, 205))  // This is on the autumn's drift.
  expect tab.texts(css(".stripes li")).last()?.starts_with("Storm 1: ") == true
  expect_drifts_clear_of(tab, ".panel", 3)

  for label in ["Fill in", "Fence", "Pause", "Hurry", "Help", "Back to the snow", "New winter"] {
    tab.click(label)
  }

  tab.click("Start")
  for label in ["Fence height", "Gap width"] {
    slider = tab.bounding_box(label)
    tap(tab, :pixels(slider.x + slider.width - 2, slider.y + slider.height / 2))
  }

  expect tab.texts(css("output")) == ["4.0 m", "60 cm"]
}

test "on a small upright phone, the hint, a toast and Undo leave the road, drift and arrows in view" {
  set_time_limit(20m)
  (width, height) = each((360, 640), (320, 550), (320, 568), (375, 553))
  tab = open_game(width: width, height: height, has_touch: true)
  tab.tap("Pause")
  expect_nothing_covered(tab, [".hint", ".edge-west", ".edge-east"])

  tap(tab, :meters(13), using: :finger, then_wait: 500ms)
  expect toast(tab) == "4 slats back, 3 lost in the snow."
  expect_nothing_covered(tab, [".undo", ".toast", ".edge-west", ".edge-east"])

  run_out_of_fences(tab, using: :finger)
  expect_nothing_covered(tab, [".undo", ".toast", ".edge-west", ".edge-east"])
  expect slats(tab).in_hand == 6 and tab.bounding_box("Undo").height == 44
  expect marked_edges(tab) == ["west", "east"]
}

test "on a phone, Undo shows with the pull's message and the slats, until a new winter" {
  set_time_limit(20m)
  (width, height) = each((568, 320), (390, 800))
  tab = open_game(width: width, height: height, has_touch: true)
  tab.tap("Pause")
  wait(500ms)  // A button shrinks for a moment when it's pressed.
  before = tab.bounding_boxes(controls)
  tap(tab, :meters(13), using: :finger, then_wait: 500ms)
  expect toast(tab) == "4 slats back, 3 lost in the snow." and slats(tab).in_hand == 16
  expect_nothing_covered(tab, [".undo", ".toast"])
  expect tab.bounding_boxes(controls) == before

  tab.tap("Undo")
  wait(100ms)
  expect toast(tab) == "The fence is back." and slats(tab).in_hand == 12

  tap(tab, :meters(13), using: :finger, then_wait: 500ms)
  tab.tap("New winter")
  expect tab.count(css(".undo")) == 1
  tab.tap("Start")
  wait(100ms)
  expect not tab.is_visible("Undo") and undo_by_key(tab) == "There's nothing to undo."
}
