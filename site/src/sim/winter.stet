// One winter: the weather, the snow and the fences. It knows nothing of how they're drawn.
import ../rules/flake { column_width, field_width }
import ../rules/road
import ../rules/snow { Snow }
import ./autumn
import ./dice { Dice }
import ./fence { Fence }
import ./flight
import ./fox { Fox }
import ./stock { Salvage, Stock }
import ./traffic { Traffic, stop_line }
import ./weather { Weather }
import ./wind { Wind }

// A winter ends well before its drifts are too deep for the plough.
pub const minutes_long = 10

// No fence can be set while this many stand. Those that are buried don't count.
const fence_supply = 5

// How near a fence has to be to pull it up, which is also how close two can stand.
const arms_reach: F32 = 0.9

// Without this limit, fence upon fence would raise the drifts out of the picture.
const deepest_footing: F32 = 4

// How long a pull can be undone for, by the winter's own clock.
pub const undo_seconds = 10

pub type Refusal =
  | winter_over
  | off_the_field
  | on_the_road
  | too_close
  | too_deep
  | none_left
  | too_few_slats(needed: Size, in_hand: Size)
  | nothing_to_undo
  | none_left_to_undo
  | too_few_to_undo(needed: Size, in_hand: Size)

// A fence that was pulled up when the clock read `seconds`. It was at `index` in the winter's list,
// and left `others` there, so any more than that have been set since.
data Pull { fence: Fence, salvage: Salvage, seconds: F64, index: Size, others: Size }

// `gate_lowered` runs from 0 when the road's gate is up to 1 when it's down.
pub type Winter {
  pub readonly snow: Snow,
  pub readonly weather: Weather,
  pub readonly wind: Wind,
  pub readonly fences: List<Fence>,
  pub readonly traffic: Traffic,
  pub readonly fox: Fox = Fox {},
  pub readonly seconds: F64 = 0,
  pub readonly gate_lowered: F32 = 0,
  pub readonly stock: Stock = Stock {},
  last_pull: Pull? = none,
  seconds_closed: F64 = 0,
  dice: Dice,
}
  claim every fence in @fences { is_in_a_field(fence.x) }
  // Every slat is accounted for. Each count is a Size, and so is never negative.
  claim @stock.in_hand + @fences.sum(fence => fence.slats()) + @stock.lost
    == 24 + @traffic.trips / 3
  // The latest pull can be reversed: its fence has a place, and its lost slats are still counted.
  claim if @last_pull is some(pull) {
    is_in_a_field(pull.fence.x)
      and pull.index <= pull.others <= @fences.size
      and pull.salvage.back + pull.salvage.lost == pull.fence.slats()
      and pull.salvage.lost <= @stock.lost
  }

// At least a meter from the edges, and clear of the road and its verges.
spec fn is_in_a_field(x: F32) -> Bool { 1 <= x <= 26.8 or 35.2 <= x <= 47 }

pub fn Winter.new(seed: u32) -> Winter {
  claim result.stock.in_hand == 12 and result.stock.lost == 0 and result.traffic.trips == 0
  claim result.last_pull is none

  (snow, weather) = (autumn.snow(), Weather(seed))
  wind = Wind(weather.speed, 0, snow.pack, autumn.fences)
  Winter { snow, weather, wind, fences: autumn.fences, traffic: Traffic(), dice: Dice { seed } }
}

pub fn Winter.step(edit self, seconds: F32) {
  // A winter's clock and its timetable run together for ten minutes, and then everything stops.
  claim if old @seconds >= 600 {
    identical(self, old self)
  } else {
    identical(@seconds, old @seconds + F64(seconds))
      and identical(@weather.timetable, (old @weather.timetable).after(seconds))
  }

  // A new stripe is begun, and the old snow hardens, exactly when a lull turns into a storm.
  claim @snow.pack.storm
    == old @snow.pack.storm + Int(@weather.is_stormy and not old @weather.is_stormy)
  claim identical(@fences, old @fences) and identical(@last_pull, old @last_pull)
  claim before flight.step(_, _, _, in_the_way, _) { identical(in_the_way, old @fences) }

  // No truck passes the stop line of a road that the page shows as closed.
  claim if @is_road_closed() and old @traffic.truck >= stop_line {
    not (@traffic.truck < stop_line) and @traffic.trips == old @traffic.trips
  }

  // Time loses no slat, even in a buried fence.
  claim @stock.lost == old @stock.lost and @stock.in_hand >= old @stock.in_hand

  if @is_over() { return }
  @seconds += seconds
  if @weather.step(seconds) { @snow.begin_storm() }
  @wind = Wind(@weather.speed, F32(@seconds), @snow.pack, @fences)
  flight.step(edit @snow, edit @dice, @wind, @fences, seconds)
  delivered = @traffic.slats_delivered()
  @traffic.step(edit @snow, edit @dice, @weather, seconds)
  @stock.receive(@traffic.slats_delivered() - delivered)
  @fox.step(edit @dice, @wind, @weather.is_stormy, seconds)
  is_closed = @is_road_closed()
  if is_closed { @seconds_closed += seconds }
  @gate_lowered = (@gate_lowered + (if is_closed { seconds } else { -seconds })).clamp(0, 1)
}

// Only the proof below uses this. It's an optional since a step isn't proved to return.
fn Winter.after(self, seconds: F32) -> Winter? {
  var later = self
  later.step(seconds)
  later
}

// Slats move no snow: however they're shared out, and whichever pull last moved some, a step does
// the same to everything else.
pub proof fn slats_move_no_snow(one: Winter, other: Winter, seconds: F32) {
  claim if differs_only_in_slats(one, other)
      and one.after(seconds) is some(a)
      and other.after(seconds) is some(b) {
    differs_only_in_slats(a, b)
  }
}

spec fn differs_only_in_slats(one: Winter, other: Winter) -> Bool {
  identical(one, Winter { ..other, stock: one.stock, last_pull: one.last_pull })
}

pub fn Winter.is_over(self) -> Bool { @seconds >= minutes_long * 60 }

// It's rounded up, so that 0 means that the winter is over.
pub fn Winter.seconds_left(self) -> Int { (minutes_long * 60 - @seconds).ceil().to_int_clamped() }

pub fn Winter.push_wind(edit self, speed: F32) {
  claim if old @seconds >= 600 { identical(self, old self) }
  claim identical(@weather.timetable, old @weather.timetable)
  claim identical(@last_pull, old @last_pull)

  if not @is_over() { @weather.push(speed) }
}

pub fn Winter.is_road_closed(self) -> Bool { road.is_closed(@snow.pack) }

// It's rounded down, so that 100 means that the road has never closed.
pub fn Winter.percent_open(self) -> Int {
  (100 - 100 * @seconds_closed / max(@seconds, 0.001)).to_int_clamped(0, 100)
}

pub fn Winter.slats_in_fences(self) -> Size { @fences.sum(fence => fence.slats()) }

fn Winter.slats_showing(self, fence: Fence) -> Size {
  fence.slats_above(@wind.air_at(fence.x).surface)
}

fn Winter.is_standing(self, fence: Fence) -> Bool { @slats_showing(fence) > 0 }

pub fn Winter.fences_left(self) -> Int {
  // A gale can uncover a fence that has already been replaced.
  max(fence_supply - @fences.count(fence => @is_standing(fence)), 0)
}

// The index of the nearest standing fence, if one is within reach of x.
fn Winter.standing_fence_near(self, x: F32) -> Size? {
  var nearest: Size? = none, least = arms_reach
  for index, fence in @fences {
    invariant if nearest is some(k) {
      k < index and @can_reach(@fences[k], x) and identical(least, (@fences[k].x - x).abs())
    } else {
      identical(least, arms_reach)
    }

    invariant not any k in 0..index {
      @is_standing(@fences[k]) and (@fences[k].x - x).abs() < least
    }

    distance = (fence.x - x).abs()
    if @is_standing(fence) and distance < least { (nearest, least) = (index, distance) }
  }

  nearest
}

// Why no fence at all can be set at x, or none if one can.
fn Winter.refusal_at(self, x: F32) -> Refusal? {
  claim (result == :winter_over) == (@seconds >= 600)

  if @is_over() { return :winter_over }
  if not (1 <= x <= field_width - 1) { return :off_the_field }
  if F32(road.start - road.verge) <= x / column_width <= F32(road.end + road.verge) {
    return :on_the_road
  }

  if @standing_fence_near(x) is not none { return :too_close }
  if @wind.air_at(x).surface > deepest_footing { return :too_deep }
  if @fences_left() == 0 { return :none_left }
  none
}

// Why this fence can't be set, or none if it can.
pub fn Winter.refusal_of(self, fence: Fence) -> Refusal? {
  claim (result is none) == (@refusal_at(fence.x) is none and fence.slats() <= @stock.in_hand)

  // The player is only told of a lack of slats if more of them would help.
  claim if result is some(:too_few_slats(needed, in_hand)) {
    @refusal_at(fence.x) is none and needed == fence.slats() and in_hand == @stock.in_hand
  }

  if @refusal_at(fence.x) is some(refusal) { return refusal }
  if fence.slats() > @stock.in_hand { return :too_few_slats(fence.slats(), @stock.in_hand) }
  none
}

// A fence stands on top of whatever snow is there.
pub fn Winter.plan_fence(self, x: F32, height: F32, gap: F32) -> Fence {
  Fence { x, foot: @wind.air_at(x).surface, height, gap }
}

pub fn Winter.set_fence(edit self, fence: Fence) {
  claim succeeds == (old @refusal_at(fence.x) is none and fence.slats() <= old @stock.in_hand)
  claim if fails { identical(self, old self) } else { identical(@fences, old @fences + [fence]) }
  claim if succeeds { @fences.count(each => @is_standing(each)) <= 5 }
  claim if succeeds { @stock.in_hand == old @stock.in_hand - fence.slats() }
  claim identical(@snow, old @snow) and identical(@last_pull, old @last_pull)

  if @refusal_of(fence) is some(refusal) { fail refusal }
  @stock.spend(fence.slats())
  @fences.push(fence)
}

spec fn Winter.can_reach(self, fence: Fence, x: F32) -> Bool {
  @is_standing(fence) and (fence.x - x).abs() < 0.9
}

// Returns none if no fence is standing near x.
pub fn Winter.pull_up_fence(edit self, x: F32) -> Salvage? {
  spec was = old self
  claim fails == (was.seconds >= 600)
  claim if fails or result is none { identical(self, was) }
  claim identical(@snow, was.snow)
  claim if succeeds {
    (result is not none) == any fence in was.fences { was.can_reach(fence, x) }
  }

  // The player never loses a fence when another stood nearer to the tap, and the rest all stay.
  claim if succeeds and result is some(salvage) {
    any k, pulled in was.fences {
      identical(@fences, was.fences[..k] + was.fences[k + 1..])
        and was.can_reach(pulled, x)
        and salvage.back == pulled.slats_above(was.wind.air_at(pulled.x).surface)
        and salvage.lost == pulled.slats() - salvage.back
        and not any other in was.fences {
          was.is_standing(other) and (other.x - x).abs() < (pulled.x - x).abs()
        }
    }
  }

  // What the player is told is what happened, and no fence is pulled up for nothing.
  claim if succeeds and result is some(salvage) {
    @stock.in_hand == was.stock.in_hand + salvage.back
      and @stock.lost == was.stock.lost + salvage.lost
      and salvage.back > 0
  }

  // What's kept for an undo is the very fence that went, with the time and what became of its
  // slats.
  claim if succeeds and result is some(salvage) {
    @last_pull is some(pull)
      and identical(was.fences, @fences[..pull.index] + [pull.fence] + @fences[pull.index..])
      and pull.others == @fences.size
      and pull.salvage == salvage
      and identical(pull.seconds, was.seconds)
  }

  if @is_over() { fail Refusal.winter_over }
  index = try @standing_fence_near(x)
  back = @slats_showing(@fences[index])
  fence = @fences.remove(index)
  salvage = Salvage { back, lost: fence.slats() - back }
  @stock.add_salvage(salvage)
  @last_pull = Pull { fence, salvage, seconds: @seconds, index, others: @fences.size }
  salvage
}

// The latest pull, until it's undone or its time runs out.
fn Winter.recent_pull(self) -> Pull? {
  pull = try @last_pull
  if @seconds - pull.seconds >= undo_seconds { none } else { pull }
}

// Whether there's a pull to offer an undo for, though that may still be refused.
pub fn Winter.has_pull_to_undo(self) -> Bool {
  claim result
    == (@last_pull is some(pull) and not (@seconds - pull.seconds >= 10 or @seconds >= 600))

  not @is_over() and @recent_pull() is not none
}

// Why this pull can't be undone, or none if it can.
fn Winter.refusal_to_undo(self, pull: Pull) -> Refusal? {
  if @is_over() { return :winter_over }

  // The wind can uncover a close neighbor or a sixth fence, and a pull that's undone at once has to
  // leave even those as they were.
  has_built = @fences.size > pull.others
  has_played_on = has_built or @seconds > pull.seconds
  if has_played_on and @standing_fence_near(pull.fence.x) is not none { return :too_close }
  if has_built and @is_standing(pull.fence) and @fences_left() == 0 { return :none_left_to_undo }
  if pull.salvage.back > @stock.in_hand {
    return :too_few_to_undo(pull.salvage.back, @stock.in_hand)
  }

  none
}

// The fence goes back to its old place in the list, since a flake meets the fences in that order.
pub fn Winter.undo_pull(edit self) {
  spec was = old self
  claim if fails { identical(self, was) }
  claim if not was.has_pull_to_undo() { fails }

  // The fence and its slats go back, the pull is forgotten, and nothing else changes.
  claim if succeeds {
    was.last_pull is some(pull)
      and identical(@fences, was.fences[..pull.index] + [pull.fence] + was.fences[pull.index..])
      and @stock.in_hand == was.stock.in_hand - pull.salvage.back
      and @stock.lost == was.stock.lost - pull.salvage.lost
  }

  claim if succeeds {
    identical(self, Winter { ..was, fences: @fences, stock: @stock, last_pull: none })
  }

  // However deep the snow is, only a neighbor, a lack of slats or a sixth fence can stop it.
  claim if was.has_pull_to_undo() and was.last_pull is some(pull) and fails {
    pull.salvage.back > was.stock.in_hand
      or was.fences.count(fence => was.is_standing(fence)) >= 5
      or any fence in was.fences { was.can_reach(fence, pull.fence.x) }
  }

  // Once play has gone on, it never crowds a standing fence.
  claim if succeeds and was.last_pull is some(pull) {
    if was.seconds > pull.seconds or was.fences.size > pull.others {
      not any fence in was.fences { was.can_reach(fence, pull.fence.x) }
    }
  }

  // Nobody gets a sixth fence by pulling one up, setting another and undoing the pull.
  claim if succeeds and was.last_pull is some(pull) and was.fences.size > pull.others {
    @fences.count(fence => @is_standing(fence))
      <= max(5, was.fences.count(fence => was.is_standing(fence)))
  }

  pull = @recent_pull() else fail Refusal.nothing_to_undo
  if @refusal_to_undo(pull) is some(refusal) { fail refusal }
  @fences.insert(pull.index, pull.fence)
  @stock.undo_salvage(pull.salvage)
  @last_pull = none
}

// A pull that's undone at once is never refused, and leaves no trace but that there's nothing more
// to undo. By slats_move_no_snow, that makes no difference to any later step. Nothing calls this.
fn Winter.pull_and_undo(edit self, x: F32) {
  require not @is_over() and @standing_fence_near(x) is not none
  claim succeeds
  claim identical(self, Winter { ..old self, last_pull: none })

  _ = @pull_up_fence(x)
  @undo_pull()
}
