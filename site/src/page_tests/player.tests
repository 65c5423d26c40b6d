// What the page's tests do: open the game, and play it as a player would.
import test_tabs { BrowserTab, css, open_blank_tab, wait }
import ./boxes { middle_of, pixels_per_meter, window_of }
import ./shown { toast }

// No frame has run yet, and none is drawn until `draw` asks. A touch screen gets larger buttons.
pub fn load_game(width: Int = 960, height: Int = 600, has_touch: Bool = false) -> BrowserTab {
  tab = open_blank_tab()
  tab.add_gpu()
  if has_touch { tab.add_touch_screen() }
  tab.resize(width, height)
  tab.visit("/")
  tab.set_gpu_drawing(false)
  tab
}

// This waits for the panels to show.
pub fn open_game(width: Int = 960, height: Int = 600, has_touch: Bool = false) -> BrowserTab {
  tab = load_game(width: width, height: height, has_touch: has_touch)
  wait(50ms)
  tab
}

pub fn open_paused(has_touch: Bool = false) -> BrowserTab {
  tab = open_game(has_touch: has_touch)
  tab.click("Pause")
  tab
}

pub fn open_drawn() -> BrowserTab {
  tab = load_game()
  watch(tab, 100ms)
  tab
}

pub fn open_phone() -> BrowserTab {
  tab = load_game(width: 390, height: 800, has_touch: true)
  tab.set_frame_rate(20)
  wait(50ms)
  tab
}

// Drawing in software is slow, so a test asks for a picture when it's about to look.
pub fn draw(tab: BrowserTab) {
  tab.set_frame_rate(60)
  wait(70ms)
  tab.set_gpu_drawing(true)
  wait(35ms)
  tab.set_gpu_drawing(false)
}

// Lets the winter run, and then draws it.
pub fn watch(tab: BrowserTab, time: Duration) {
  tab.set_frame_rate(15)
  wait(time)
  draw(tab)
}

// `meters` is on the field, halfway down the window, and goes by the view that a winter opens with.
// `pixels` is from the window's top left, whatever is there.
pub type Spot = meters(x: F64) | pixels(x: F64, y: F64)

pub fn spot_on(tab: BrowserTab, target: Str) -> Spot {
  (x, y) = middle_of(tab.bounding_box(target))
  :pixels(x, y)
}

// The target that has to be at this spot, and the pixel in it.
fn locate(tab: BrowserTab, spot: Spot) -> (Text, F64, F64) {
  match spot {
    :pixels(x, y) => (css("html"), x, y)
    :meters(x) => {
      window = window_of(tab)
      scale = pixels_per_meter(window)

      // A narrower view has 22 m in its middle.
      west_edge = max(22 * scale - window.width / 2, 0)
      (css("canvas"), x * scale - west_edge, window.height / 2)
    }
  }
}

pub fn point_at(tab: BrowserTab, spot: Spot) {
  (target, x, y) = locate(tab, spot)
  tab.point_at(target, x, y)
}

pub fn put_finger(tab: BrowserTab, finger: Int, spot: Spot) {
  (target, x, y) = locate(tab, spot)
  tab.finger_down(target, x, y, finger: finger)
}

pub fn move_finger(tab: BrowserTab, finger: Int, spot: Spot) {
  (target, x, y) = locate(tab, spot)
  tab.finger_move(target, x, y, finger: finger)
}

pub type Pointer = mouse | finger

// A second tap in the same place has to wait this long.
pub const double_tap_time = 400ms

pub fn tap(tab: BrowserTab, spot: Spot, using: Pointer = :mouse, then_wait: Duration = 50ms) {
  match using {
    :mouse => {
      point_at(tab, spot)
      tab.pointer_down()
      tab.pointer_up()
    }
    :finger => {
      put_finger(tab, 1, spot)
      tab.finger_up()
    }
  }

  wait(then_wait)
}

pub fn drag(tab: BrowserTab, from_meters: F64, to_meters: F64) {
  point_at(tab, :meters(from_meters))
  tab.pointer_down()
  for k in 1..=4 {
    point_at(tab, :meters(from_meters + (to_meters - from_meters) * F64(k) / 4))
  }

  tab.pointer_up()
}

// Both are in centimeters.
pub fn choose_fence(tab: BrowserTab, height: Int, gap: Int) {
  tab.type("Fence height", "{height}")
  tab.type("Gap width", "{gap}")
}

// These two return what the page then says.
pub fn undo_by_key(tab: BrowserTab) -> Text? {
  tab.press("u")
  wait(100ms)
  toast(tab)
}

pub fn undo_by_button(tab: BrowserTab) -> Text? {
  tab.click("Undo")
  wait(100ms)
  toast(tab)
}
