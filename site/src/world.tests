import ./counts { Flakes, Slats }
import ./rules/flake { field_width }
import ./sim/winter { Refusal, ending_in }
import ./words

test "a cut lists the column that was tapped, however the view is zoomed" {
  var world = World(1)
  world.obey(:move_camera(0, 2, 0))
  world.obey(:cut(6.05 / 24))
  layers = world.readout().layers else panic("no cut is open")
  expect layers.map(layer => layer.flakes)
    == world.winter.snow.pack.columns[60].stripes.map(stripe => stripe.flakes)

  world.obey(each(Order.fill_cut, Order.new_winter(2)))
  expect world.readout().layers is none
}

test "a design's price is its height over 24 cm and its gap, rounded up" {
  designs = [(250, 24), (400, 0), (400, 12), (400, 24), (300, 36), (100, 60)]
  expect designs.map(((height, gap)) => Design { height, gap }.slats()) == [6, 17, 12, 9, 5, 2]
}

test "every design's price is what its fence is built from" {
  design = Design { height: 100 + 50 * each(0..7), gap: 12 * each(0..6) }
  expect World(1).fence_at(0.4, design).slats() == design.slats()
}

// Places run a little past both sides of the window.
type Move =
  | fence(place: u8, height: u8, gap: u8)
  | undo
  | cut(place: u8)
  | drag(i8)
  | zoom(u8)
  | wait

type Moves = List<Move> where it.size <= 12

fn share(place: u8) -> F32 { F32(place) / 212 - 0.1 }

fn order_for(move: Move) -> Order? {
  match move {
    :fence(place, height, gap) => :toggle_fence(share(place), Design {
      height: 100 + Int(height % 7) * 50,
      gap: Int(gap % 6) * 12,
    })
    :undo => :undo
    :cut(place) => :cut(share(place))
    :drag(distance) => :blow(vec2(0.5, 0.5), F32(distance) / 128)
    :zoom(scale) => :move_camera(0.5, F32(scale) / 64, 0)
    :wait => none
  }
}

// A flake that went astray, or whose place wasn't a number, would count as airborne forever.
test "in any play, no order touches the snow, and airborne flakes are over the field" (
  seed: u32,
  moves: Moves,
) {
  set_time_limit(5m)
  var world = World(seed)
  for move in moves {
    snow = world.winter.snow
    if order_for(move) is some(order) {
      _ = world.obey(order) catch _ { none }
    }

    expect world.winter.snow == snow

    for _ in 0..10 { world.step(1.0 / 60.0) }
    expect world.winter.snow.airborne.all(
      flake => 0 <= flake.at.x <= field_width and 0 < flake.at.y < 40
    )
  }
}

test "no plan is shown for a fence that there are too few slats for" {
  var world = World(1)
  world.hover(20.0 / 48, Design { height: 400, gap: 12 })
  expect world.plan is not none
  world.hover(20.0 / 48, Design { height: 400, gap: 0 })
  expect world.plan is none and world.aim is not none
}

test "a finished winter shows no plan and no new streak, and can still be cut and zoomed" {
  var world = World { ..World(1), winter: ending_in(0.09) }
  design = Design { height: 250, gap: 24 }
  world.obey(:blow(vec2(0.5, 0.5), 0.1))
  world.hover(20.0 / 48, design)
  expect world.plan is not none
  for _ in 0..6 { world.step(1.0 / 60.0) }

  world.hover(20.0 / 48, design)
  expect world.plan is none and world.aim is not none and world.streaks.size == 1
  finished = world
  world.obey(:blow(vec2(0.5, 0.5), -0.8))
  expect world.obey(:toggle_fence(20.0 / 48, design)) fails Refusal.winter_over
  world.step(1.0 / 60.0)
  expect world == finished

  world.obey(:move_camera(0, 2, 0))
  world.obey(:cut(6.05 / 24))
  expect world.readout().layers?.size == 4

  world.obey(:new_winter(2))
  world.obey(:toggle_fence(20.0 / 24, design))
  expect world.winter.fences.size == 3
}

fn play_until(edit world: World, second: Int) {
  while world.winter.seconds < F64(second) { world.step(1.0 / 60.0) }
}

// A tap at x meters, with gaps of 24 cm chosen.
fn tap(x: F32, height: Int = 400) -> Order { :toggle_fence(x / 48, Design { height, gap: 24 }) }

// What the keys Q and E ask for.
const blow_west = Order.blow(vec2(0.5, 0.5), -0.1)
const blow_east = Order.blow(vec2(0.5, 0.5), 0.1)

fn closing_words(percent: Int, trucks: Int, verdict: Str) -> Text {
  "The winter is over. The road was open for {percent}% of it. {trucks} trucks got through. {verdict}"
}

// The flakes in the next five tests were counted before there were slats or medals.
test "a whole winter with one more fence in the west" {
  set_time_limit(20m)
  var world = World(1)
  world.obey(tap(4))
  play_until(edit world, 600)
  expect Flakes.of(world.winter)
    == Flakes { airborne: 509, lying: 234_392, counted_out: 137_447, blown_in: 372_348 }
  expect world.readout().percent_open == 82
  expect words.for_ending(world.readout()) == closing_words(82, 35, "Silver medal: gold takes 90%.")
}

test "a whole winter with a fence moved west, and a later one in the east" {
  set_time_limit(20m)
  var world = World(1)
  for x in [13, 4] { world.obey(tap(F32(x))) }
  expect Slats.of(world.winter) == Slats { in_hand: 7, in_fences: 14, lost: 3 }
  play_until(edit world, 60)
  expect world.obey(tap(44)) fails Refusal.too_few_slats(9, 8)
  play_until(edit world, 95)
  world.obey(tap(44))
  expect Slats.of(world.winter) == Slats { in_hand: 0, in_fences: 23, lost: 3, delivered: 2 }
  play_until(edit world, 600)
  expect Slats.of(world.winter) == Slats { in_hand: 10, in_fences: 23, lost: 3, delivered: 12 }
  expect Flakes.of(world.winter)
    == Flakes { airborne: 538, lying: 263_545, counted_out: 108_456, blown_in: 372_539 }
  expect world.readout().percent_open == 94
  expect words.for_ending(world.readout()) == closing_words(94, 36, "Gold medal.")
}

test "a whole winter in which two storms are calmed" {
  set_time_limit(20m)
  var world = World(1)
  for second in [1, 40] {
    play_until(edit world, second)
    world.obey(blow_west)
  }

  play_until(edit world, 600)
  expect Flakes.of(world.winter)
    == Flakes { airborne: 2_842, lying: 164_441, counted_out: 194_786, blown_in: 362_069 }
  expect world.readout().percent_open == 64
  expect words.for_ending(world.readout())
    == closing_words(64, 31, "Practice: you calmed the storms.")
}

test "a whole winter in which two storms are fed, and a gale is raised in a lull" {
  set_time_limit(20m)
  var world = World(1)
  for (second, order) in [(1, blow_east), (20, blow_west), (40, blow_east)] {
    play_until(edit world, second)
    world.obey(order)
  }

  play_until(edit world, 600)
  expect Flakes.of(world.winter)
    == Flakes { airborne: 2_760, lying: 162_387, counted_out: 214_236, blown_in: 379_383 }
  expect world.readout().percent_open == 62
  expect words.for_ending(world.readout()) == closing_words(62, 30, "No medal: bronze takes 70%.")
}

test "a whole winter that begins with a pull and its undo goes as an untouched one does" {
  set_time_limit(20m)
  var world = World(1)
  world.obey(tap(13))
  expect world.obey(:undo) == Outcome.put_back
  play_until(edit world, 600)
  expect Flakes.of(world.winter)
    == Flakes { airborne: 2_736, lying: 163_484, counted_out: 206_445, blown_in: 372_665 }
  expect Slats.of(world.winter) == Slats { in_hand: 22, in_fences: 12, delivered: 10 }
  expect words.for_ending(world.readout()) == closing_words(63, 31, "No medal: bronze takes 70%.")
}

test "a whole winter with a fence at each end of the field" {
  set_time_limit(20m)
  var world = World(1)
  for x in [4, 44] { world.obey(tap(F32(x), height: 250)) }
  play_until(edit world, 600)
  expect Flakes.of(world.winter)
    == Flakes { airborne: 1_028, lying: 222_771, counted_out: 148_797, blown_in: 372_596 }
  expect Slats.of(world.winter).in_hand == 11
  expect words.for_ending(world.readout())
    == closing_words(78, 35, "Bronze medal: silver takes 80%.")
}

test "late in an untouched winter, the drift's crest is too deep for a fence, and its lee isn't" {
  set_time_limit(20m)
  var world = World(1)
  play_until(edit world, 480)
  expect world.obey(tap(17, height: 250)) fails Refusal.too_deep
  expect words.for_refusal(:too_deep) == "The snow is too deep there to anchor a fence."
  expect Slats.of(world.winter).in_hand == 20
  world.obey(tap(19, height: 250))
  expect Slats.of(world.winter).in_hand == 14
}
