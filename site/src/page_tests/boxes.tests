// The windows that the layout is tried in, and what it means that nothing is covered.
import test_tabs { BoundingBox, BrowserTab, css }

// A few windows of each kind that style.css lays out.
pub const sample_windows: List<(Int, Int)> = [
  (568, 320), (667, 320), (568, 361), (844, 390), (1249, 480), (769, 481), (600, 567), (960, 600),
  (1300, 700), (1600, 900), (375, 667), (390, 800), (390, 900), (600, 800),
]

// The samples, and windows on both sides of each size at which the layout changes.
pub fn all_windows() -> Set<(Int, Int)> {
  wide = grid(
    [568, 600, 667, 767, 768, 769, 844, 960, 1248, 1249, 1600],
    [320, 360, 390, 480, 481, 567, 640, 641, 900],
  )
  tall = grid(
    [320, 344, 375, 390, 412, 480, 544, 545, 600, 640, 641, 700, 768, 769, 1000, 1249],
    [550, 600, 640, 641, 700, 799, 800, 1024, 1300],
  )
  Set.of(sample_windows + wide + tall.filter(((width, height)) => height >= width))
}

fn grid(widths: [Int], heights: [Int]) -> List<(Int, Int)> {
  widths.flat_map(width => heights.map(height => (width, height)))
}

// The report, the counts, the toolbar and these `others` show, with nothing else but arrows.
// They're all in the window and clear of each other, and the toolbar and what stands on it are
// below the ground's line.
pub fn expect_nothing_covered(tab: BrowserTab, others: [Str]) {
  window = window_of(tab)
  wanted = tab.bounding_boxes(css(".report, .counts, .toolbar, {others.join(", ")}"))
  unwanted = tab.texts(css(":is(.stripes, .hint, .toast, .undo):not({others.join(", ")})"))
  expect (window, wanted.size, unwanted.size) == (window, 3 + others.size, 0)

  parts = tab.bounding_boxes(css(".panel, .hint, .toast, .undo"))
  expect (window, are_apart(parts), are_within(window, parts)) == (window, true, true)

  low = tab.bounding_boxes(css(".toolbar, .hint, .toast, .undo"))
  expect (window, are_within(below_ground(window), low)) == (window, true)
}

// Nothing that `selector` finds would hide drifts of this depth.
pub fn expect_drifts_clear_of(tab: BrowserTab, selector: Str, meters: F64) {
  window = window_of(tab)
  deep = meters * pixels_per_meter(window)
  drifts = BoundingBox { ..window, y: ground_line(window) - deep, height: deep }
  expect (window, tab.bounding_boxes(css(selector)).count(part => part.overlaps(drifts)))
    == (window, 0)
}

pub fn window_of(tab: BrowserTab) -> BoundingBox { tab.bounding_box(css("canvas")) }

// A winter opens on the whole 48 m field, unless the window would then be over 64 m high.
pub fn pixels_per_meter(window: BoundingBox) -> F64 { max(window.width / 48, window.height / 64) }

fn ground_line(window: BoundingBox) -> F64 { window.height * 0.7 }

pub fn below_ground(window: BoundingBox) -> BoundingBox {
  top = ground_line(window) + 4
  BoundingBox { ..window, y: top, height: window.height - top }
}

pub fn are_within(outer: BoundingBox, boxes: [BoundingBox]) -> Bool {
  boxes.all(
    box => outer.x <= box.x
      and box.x + box.width <= outer.x + outer.width
      and outer.y <= box.y
      and box.y + box.height <= outer.y + outer.height
  )
}

// Whether no two of these overlap.
pub fn are_apart(boxes: [BoundingBox]) -> Bool {
  boxes.all(box => boxes.count(other => other.overlaps(box)) == 1)
}

pub fn middle_of(box: BoundingBox) -> (F64, F64) { (box.x + box.width / 2, box.y + box.height / 2) }
