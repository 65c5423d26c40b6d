// What the page's tests read: the figures and words on the page, and the colors in its picture.
import shading { Vec3, vec3 }
import test_tabs { BrowserTab, TestColor, css }
import ../counts { Flakes, Slats }

// The test fails if more than one shows.
pub fn toast(tab: BrowserTab) -> Text? {
  toasts = tab.texts(css(".toast > :first-child"))
  expect toasts.size <= 1
  toasts.first()
}

pub fn slats(tab: BrowserTab) -> Slats {
  [delivered, in_fences, lost] = figures(tab, ".slats dd") else panic("a count is missing")
  in_hand = counted(tab, ".in-hand", "slat in hand", "slats in hand")
  Slats { in_hand, in_fences, lost, delivered }
}

pub fn fences_left(tab: BrowserTab) -> Int { counted(tab, ".supply", "fence left", "fences left") }

pub fn flakes(tab: BrowserTab) -> Flakes {
  [airborne, lying, counted_out, blown_in] =
    figures(tab, ".ledger dd") else panic("a count is missing")
  Flakes { airborne, lying, counted_out, blown_in }
}

fn figures(tab: BrowserTab, selector: Str) -> List<Int> {
  tab.texts(css(selector)).filter_map(text => text.replace(",", "").to_int())
}

// The number in a line such as "4 fences left". The test fails unless its words are exact.
fn counted(tab: BrowserTab, selector: Str, one: Str, many: Str) -> Int {
  lines = tab.texts(css(selector))
  number = lines[0].cut(' ').0.to_int() else panic("no number is shown")
  expect lines == ["{number} {if number == 1 { one } else { many }}"]
  number
}

pub fn marked_edges(tab: BrowserTab) -> List<Str> {
  ["west", "east"].filter(edge => tab.is_visible("Look further {edge}"))
}

// The color at a place in the world, in meters. A window of 960 by 600 shows 20 pixels to the
// meter, with the ground 420 pixels down.
pub fn look(tab: BrowserTab, x: F64, y: F64) -> TestColor {
  tab.color_at(css("canvas"), x * 20, 420 - y * 20)
}

pub fn brightness(color: TestColor) -> Int { (color.r + color.g + color.b) / 3 }
pub fn is_red(color: TestColor) -> Bool { color.r > 200 and color.g < 120 }
pub fn is_green(color: TestColor) -> Bool { color.g > 200 and color.r < 120 }
pub fn is_timber(color: TestColor) -> Bool { color.r > color.b + 50 }

// Which of the first six storms' tints a color is most like, however brightly it's lit.
pub fn nearest_tint(color: TestColor) -> Int {
  tints = [
    hue(79, 143, 208), hue(251, 230, 176), hue(98, 196, 196), hue(185, 226, 251),
    hue(157, 143, 220), hue(246, 193, 207),
  ]
  seen = hue(color.r, color.g, color.b)
  [1, 2, 3, 4, 5, 6].max_by(storm => tints[storm - 1].dot(seen)) else panic("there are no tints")
}

fn hue(r: Int, g: Int, b: Int) -> Vec3 { vec3(F32(r), F32(g), F32(b)).normalize_or_zero() }
