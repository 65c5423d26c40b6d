// One winter: the weather, the snow and the fences. It knows nothing of how they're drawn.
import ../rules/flake { column_width, field_width }
import ../rules/road
import ../rules/snow { Snow }
import ./autumn
import ./dice { Dice }
import ./fence { Fence }
import ./flight
import ./fox { Fox }
import ./traffic { Traffic, stop_line }
import ./weather { Weather }
import ./wind { Wind }

// A winter ends well before its drifts are too deep for the plough.
pub const minutes_long = 10

// No fence can be set while this many stand. Those that are buried don't count.
const fence_supply = 5

// How near a fence has to be to pull it up, which is also how close two can stand.
const arms_reach: F32 = 0.9

// Without this limit, fence upon fence would raise the drifts out of the picture.
const deepest_footing: F32 = 4

pub table Refusal | reason: Str {
  winter_over     | "The winter is over."
  off_the_field   | "That's too near the edge of the field."
  on_the_road     | "The plough needs the road and its verges clear."
  too_close       | "That's too near another fence."
  too_deep        | "The snow is too deep there to anchor a fence."
  none_left       | "You have no fences left. Tap one to pull it up, or let the snow bury one."
}

// `gate_lowered` runs from 0 when the road's gate is up to 1 when it's down.
pub type Winter {
  pub readonly snow: Snow,
  pub readonly weather: Weather,
  pub readonly wind: Wind,
  pub readonly fences: List<Fence>,
  pub readonly traffic: Traffic,
  pub readonly fox: Fox = Fox {},
  pub readonly seconds: F64 = 0,
  pub readonly gate_lowered: F32 = 0,
  seconds_closed: F64 = 0,
  dice: Dice,
}
  claim every fence in @fences { is_in_a_field(fence.x) }

// At least a meter from the edges, and clear of the road and its verges.
spec fn is_in_a_field(x: F32) -> Bool { 1 <= x <= 26.8 or 35.2 <= x <= 47 }

pub fn Winter.new(seed: u32) -> Winter {
  (snow, weather) = (autumn.snow(), Weather(seed))
  wind = Wind(weather.speed, 0, snow.pack, autumn.fences)
  Winter { snow, weather, wind, fences: autumn.fences, traffic: Traffic(), dice: Dice { seed } }
}

pub fn Winter.step(edit self, seconds: F32) {
  // A winter's clock and its timetable run together for ten minutes, and then everything stops.
  claim if old @seconds >= 600 {
    identical(self, old self)
  } else {
    identical(@seconds, old @seconds + F64(seconds))
      and identical(@weather.timetable, (old @weather.timetable).after(seconds))
  }

  // A new stripe is begun, and the old snow hardens, exactly when a lull turns into a storm.
  claim @snow.pack.storm
    == old @snow.pack.storm + Int(@weather.is_stormy and not old @weather.is_stormy)
  claim identical(@fences, old @fences)
  claim before flight.step(_, _, _, in_the_way, _) { identical(in_the_way, old @fences) }

  // No truck passes the stop line of a road that the page shows as closed.
  claim if @is_road_closed() and old @traffic.truck >= stop_line {
    not (@traffic.truck < stop_line) and @traffic.trips == old @traffic.trips
  }

  if @is_over() { return }
  @seconds += seconds
  if @weather.step(seconds) { @snow.begin_storm() }
  @wind = Wind(@weather.speed, F32(@seconds), @snow.pack, @fences)
  flight.step(edit @snow, edit @dice, @wind, @fences, seconds)
  @traffic.step(edit @snow, edit @dice, @weather, seconds)
  @fox.step(edit @dice, @wind, @weather.is_stormy, seconds)
  is_closed = @is_road_closed()
  if is_closed { @seconds_closed += seconds }
  @gate_lowered = (@gate_lowered + (if is_closed { seconds } else { -seconds })).clamp(0, 1)
}

pub fn Winter.is_over(self) -> Bool { @seconds >= minutes_long * 60 }

// It's rounded up, so that 0 means that the winter is over.
pub fn Winter.seconds_left(self) -> Int { (minutes_long * 60 - @seconds).ceil().to_int_clamped() }

pub fn Winter.push_wind(edit self, speed: F32) {
  claim if old @seconds >= 600 { identical(self, old self) }
  claim identical(@weather.timetable, old @weather.timetable)

  if not @is_over() { @weather.push(speed) }
}

pub fn Winter.is_road_closed(self) -> Bool { road.is_closed(@snow.pack) }

// It's rounded down, so that 100 means that the road has never closed.
pub fn Winter.percent_open(self) -> Int {
  (100 - 100 * @seconds_closed / max(@seconds, 0.001)).to_int_clamped(0, 100)
}

fn Winter.is_standing(self, fence: Fence) -> Bool { @wind.air_at(fence.x).surface < fence.top() }

pub fn Winter.fences_left(self) -> Int {
  // A gale can uncover a fence that has already been replaced.
  max(fence_supply - @fences.count(fence => @is_standing(fence)), 0)
}

// The index of the nearest standing fence, if one is within reach of x.
fn Winter.standing_fence_near(self, x: F32) -> Size? {
  var nearest: Size? = none, least = arms_reach
  for index, fence in @fences {
    invariant if nearest is some(k) {
      k < index and @can_reach(@fences[k], x) and identical(least, (@fences[k].x - x).abs())
    } else {
      identical(least, arms_reach)
    }

    invariant not any k in 0..index {
      @is_standing(@fences[k]) and (@fences[k].x - x).abs() < least
    }

    distance = (fence.x - x).abs()
    if @is_standing(fence) and distance < least { (nearest, least) = (index, distance) }
  }

  nearest
}

// Why a fence can't be set at x, or none if it can.
pub fn Winter.refusal_at(self, x: F32) -> Refusal? {
  claim (result == :winter_over) == (@seconds >= 600)

  if @is_over() { return :winter_over }
  if not (1 <= x <= field_width - 1) { return :off_the_field }
  if F32(road.start - road.verge) <= x / column_width <= F32(road.end + road.verge) {
    return :on_the_road
  }

  if @standing_fence_near(x) is not none { return :too_close }
  if @wind.air_at(x).surface > deepest_footing { return :too_deep }
  if @fences_left() == 0 { return :none_left }
  none
}

// A fence stands on top of whatever snow is there.
pub fn Winter.plan_fence(self, x: F32, height: F32, gap: F32) -> Fence {
  Fence { x, foot: @wind.air_at(x).surface, height, gap }
}

pub fn Winter.set_fence(edit self, fence: Fence) {
  claim succeeds == (old @refusal_at(fence.x) is none)
  claim if fails { identical(self, old self) } else { identical(@fences, old @fences + [fence]) }
  claim if succeeds { @fences.count(each => @is_standing(each)) <= 5 }
  claim identical(@snow, old @snow)

  if @refusal_at(fence.x) is some(refusal) { fail refusal }
  @fences.push(fence)
}

spec fn Winter.can_reach(self, fence: Fence, x: F32) -> Bool {
  @is_standing(fence) and (fence.x - x).abs() < 0.9
}

// Returns false if no fence is standing near x.
pub fn Winter.pull_up_fence(edit self, x: F32) -> Bool {
  spec was = old self
  claim fails == (was.seconds >= 600)
  claim if fails { identical(self, was) } else { @fences.size == was.fences.size - Int(result) }
  claim identical(@snow, was.snow)
  claim if succeeds {
    result == any fence in was.fences { was.can_reach(fence, x) }
  }

  // The player never loses a fence when another stood nearer to the tap, and the rest all stay.
  claim if succeeds and result {
    any k, pulled in was.fences {
      identical(@fences, was.fences[..k] + was.fences[k + 1..])
        and was.can_reach(pulled, x)
        and not any other in was.fences {
          was.is_standing(other) and (other.x - x).abs() < (pulled.x - x).abs()
        }
    }
  }

  if @is_over() { fail Refusal.winter_over }
  index = @standing_fence_near(x) else return false
  _ = @fences.remove(index)
  true
}
