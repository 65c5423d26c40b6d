// A winter from start to end, as the report and the counts tell it: the road, the wind, the clock
// and the medals.
import test_tabs { BrowserTab, css, role, wait }
import ../counts { Slats, opening_slats }
import ./boxes { expect_drifts_clear_of, expect_nothing_covered, sample_windows }
import ./player {
  choose_fence, drag, draw, load_game, open_drawn, open_game, open_paused, tap, watch,
}
import ./shown { brightness, fences_left, flakes, is_green, is_red, look, nearest_tint, slats }

with test_tabs

fn road_depth(tab: BrowserTab) -> F64 {
  text = tab.texts(css(".depth"))[0]
  text.strip_prefix("Deepest ")?.strip_suffix(" cm, limit 50.0 cm")?.to_float()
    else panic("no depth is shown")
}

test "with no fence, a storm closes the road, and a truck waits until the plough has cleared it" {
  set_time_limit(40m)
  tab = open_drawn()
  expect brightness(look(tab, 31.5, -2)) < brightness(look(tab, 25, -2)) - 50
  expect is_red(look(tab, 29, 0.525)) and not is_red(look(tab, 29, 0.475))
  expect is_green(look(tab, 29, 2.28)) and not is_red(look(tab, 29, 2.72))
  expect tab.is_visible("Road open") and road_depth(tab) <= 50
  expect tab.is_visible("Open for 100% of the winter.")
  tap(tab, :meters(13))  // This pulls up the only fence that's standing.
  watch(tab, 20s)
  expect tab.is_visible("Road closed") and road_depth(tab) > 50
  expect not tab.is_visible("Open for 100% of the winter.")
  expect is_red(look(tab, 29, 2.72)) and not is_green(look(tab, 29, 2.28))
  (truck, boom) = (look(tab, 30.1, 1.6), look(tab, 31.85, 1.26))
  expect truck.r > truck.b + 80 and boom.r > boom.b + 80

  watch(tab, 6s)
  expect tab.is_visible("Road open") and is_green(look(tab, 29, 2.28))
  plough = look(tab, 32, 1.6)
  expect plough.r > plough.b + 100
}

test "the ledger on the page adds up, beside the weather and the forecast" {
  set_time_limit(10m)
  tab = open_drawn()
  first = flakes(tab)
  expect 0 < first.airborne < 300 and first.lying > 50_000 and first.counted_out == 0
  watch(tab, 6s)
  expect tab.texts(css(".ledger dt")) == ["Flakes airborne", "Lying", "Counted out", "Blew in"]
  later = flakes(tab)
  expect later.airborne > 0 and later.lying > 0 and later.counted_out > 0 and later.add_up()
  expect tab.is_visible("Storm 5: 13 m/s from the west")
  expect tab.is_visible("The next storm is due from the west.")
}

test "a drag raises a gale in its own direction, which dims the sky, and sets no fence" {
  set_time_limit(10m)
  tab = open_drawn()
  (supply, glow) = (fences_left(tab), look(tab, 20, 7.5))
  drag(tab, 44, 4)
  watch(tab, 6s)
  expect tab.is_visible("Storm 6: 28 m/s from the east")
  expect look(tab, 20, 7.5).r < glow.r - 40
  expect fences_left(tab) == supply
}

test "the winter can be paused, hurried and begun again" {
  set_time_limit(10m)
  tab = open_drawn()
  tab.click("Pause")
  before = flakes(tab).blown_in
  wait(1s)
  expect flakes(tab).blown_in == before

  // This storm brings about 750 flakes a second.
  tab.click("Hurry")
  wait(1s)
  expect 2100 < flakes(tab).blown_in - before < 2500

  tab.click("Pause")
  tab.click("New winter")
  tab.click("Start")
  wait(50ms)
  expect flakes(tab).airborne == 0 and flakes(tab).blown_in < before
}

test "Hurry turns on and off, and a pause ends it" {
  set_time_limit(10m)
  tab = open_paused()
  for (buttons, time, left) in [
    ("Hurry", 2.1s, "9:54 left"),
    ("Hurry", 4s, "9:50 left"),
    ("Hurry Pause Pause", 4s, "9:46 left"),
  ] {
    for button in buttons.words() { tab.click(button) }
    wait(time)
    expect tab.texts(role(:timer)) == [left]
  }
}

test "a new winter can be called off, and otherwise keeps the sliders and the pause" {
  set_time_limit(10m)
  tab = open_paused()
  choose_fence(tab, 400, 24)
  tap(tab, :meters(4))
  for (answer, after) in [
    ("Cancel", Slats { in_hand: 3, in_fences: 21 }),
    ("Start", opening_slats),
  ] {
    tab.click("New winter")
    tab.click(answer)
    wait(50ms)
    expect slats(tab) == after
  }

  wait(3s)
  expect tab.texts(css("output")) == ["4.0 m", "24 cm"]
    and tab.texts(role(:timer)) == ["10:00 left"]
}

test "the report counts down the winter's own time, and the help says how long it is" {
  set_time_limit(20m)
  tab = open_game()
  expect tab.texts(role(:timer)) == ["10:00 left"]
  tab.set_frame_rate(20)  // With fewer frames, the winter falls behind the page's clock.
  wait(18.45s)
  expect tab.texts(role(:timer)) == ["9:42 left"]
  tab.click("Pause")
  wait(5s)
  expect tab.texts(role(:timer)) == ["9:42 left"]
  tab.click("Hurry")
  wait(2s)
  expect tab.texts(role(:timer)) == ["9:36 left"]

  // A screen reader would read out each second if it were in a status.
  expect not tab.has_text(role(:status), "left")
  tab.click("Help")
  expect tab.has_text(role(:dialog), "A winter lasts 10 minutes.")
}

test "the hint names what gold takes, and the help explains slats, medals and practice" {
  set_time_limit(10m)
  tab = open_game()
  expect tab.has_text(css(".hint"), "90% wins gold")
  tab.click("Help")
  for words in [
    "Every third truck that gets through delivers one.",
    "gold from 90%, silver from 80% and bronze from 70%.",
    "for more than 10 seconds in all, the winter is only practice",
  ] {
    expect tab.has_text(role(:dialog), words)
  }
}

// With a cut open, the report's verdict makes no panel cover another, or the drifts.
fn expect_report_fits(tab: BrowserTab) {
  for (width, height) in sample_windows {
    tab.resize(width, height)
    wait(50ms)
    expect_nothing_covered(tab, [".stripes"])
    expect_drifts_clear_of(tab, ".panel", 4)
  }

  tab.resize(960, 600)
}

test "calming two storms makes a winter practice, until a new one is begun" {
  set_time_limit(20m)
  tab = load_game()
  tab.set_frame_rate(20)
  wait(1s)
  tab.press("q")
  wait(39s)
  tab.press("q")
  wait(1s)
  expect not tab.has_text(css(".report"), "Practice")
  wait(2s)
  expect tab.texts(css(".ending")) == ["Practice: you calmed the storms."]
  expect tab.texts(role(:timer)) == ["9:17 left"]
  for key in ["p", "c", "s"] { tab.press(key) }
  wait(100ms)
  expect_report_fits(tab)

  tab.click("New winter")
  tab.click("Start")
  wait(100ms)
  expect not tab.has_text(css(".report"), "Practice")
}

test "when a winter is over, the report says so, and only a cut or a new winter does anything" {
  set_time_limit(60m)
  tab = open_game()
  tab.click("Hurry")
  tab.set_frame_rate(20)
  wait(199.1s)
  expect tab.texts(role(:timer)) == ["0:03 left"] and tab.count(css(".hint")) == 1
  expect tab.has_text(css(".weather"), "Lull") and tab.attribute(css(".ending"), "role") == "status"
  expect not tab.has_text(css(".report"), "over")

  wait(2s)
  report = tab.texts(css(".report p"))
  expect report[1..] == [
    "The winter is over. The road was open for 63% of it. 31 trucks got through. No medal: bronze takes 70%.",
  ]
  expect tab.count(role(:status), showing: "63%") == 1
  expect slats(tab) == Slats { in_hand: 22, in_fences: 12, delivered: 10 }
  expect tab.count(role(:timer)) == 0 and tab.count(css(".hint")) == 0
  (counts, supply) = (flakes(tab), fences_left(tab))
  expect counts.add_up()

  refusal = css("[data-kind]", showing: "The winter is over.")
  for x in [20.0, 13.0] {
    tap(tab, :meters(x), then_wait: 100ms)
    expect tab.count(refusal) == 1
    wait(6s)
    expect tab.count(refusal) == 0
  }

  drag(tab, 44, 4)
  wait(8s)
  expect flakes(tab) == counts and fences_left(tab) == supply
  expect tab.texts(css(".report p")) == report

  tab.click("Cut")
  tap(tab, :meters(15))
  draw(tab)
  expect tab.is_visible("14 stripes at the flag")
  expect tab.texts(css(".stripes li"))[8..10]
    == ["Storm 6: 54.0 cm of ice", "Storm 5: 80.0 cm of ice"]
  expect [1.7, 1.0].map(y => nearest_tint(look(tab, 15.25, y))) == [6, 5]
  expect_report_fits(tab)

  tab.click("Fence")
  tab.click("New winter")
  tab.click("Start")
  wait(50ms)
  expect tab.texts(role(:timer)) == ["10:00 left"] and not tab.has_text(css(".report"), "over")
  expect slats(tab) == opening_slats
  expect not tab.has_text(css(".report"), "medal")
  tap(tab, :meters(20))
  expect fences_left(tab) == 3
}
