// One winter: the weather, the snow and the fences. It knows nothing of how they're drawn. This
// file has its clock and its score, and what the player can do to its fences is in the parts.
import ../rules/flake { column_width, field_width }
import ../rules/road
import ../rules/snow { Snow }
import ./autumn
import ./dice { Dice }
import ./fence { Fence }
import ./flight
import ./fox { Fox }
import ./stock { Salvage, Stock }
import ./traffic { Traffic, stop_line }
import ./weather { Weather }
import ./wind { Wind }

part winter/placing, winter/undo, winter/proofs

// A winter ends well before its drifts are too deep for the plough.
pub const minutes_long = 10

// Why a fence can't be set, pulled up or put back.
pub type Refusal =
  | winter_over
  | off_the_field
  | on_the_road
  | too_close
  | too_deep
  | none_left
  | too_few_slats(needed: Size, in_hand: Size)
  | nothing_to_undo
  | none_left_to_undo
  | too_few_to_undo(needed: Size, in_hand: Size)

// `gate_lowered` runs from 0 when the road's gate is up to 1 when it's down.
pub type Winter {
  pub readonly snow: Snow,
  pub readonly weather: Weather,
  pub readonly wind: Wind,
  pub readonly fences: List<Fence>,
  pub readonly traffic: Traffic,
  pub readonly fox: Fox = Fox {},
  pub readonly seconds: F64 = 0,
  pub readonly gate_lowered: F32 = 0,
  pub readonly stock: Stock = Stock {},
  last_pull: Pull? = none,
  seconds_closed: F64 = 0,
  dice: Dice,
}
  claim every fence in @fences { is_in_a_field(fence.x) }
  // Every slat is accounted for. Each count is a Size, and so is never negative.
  claim @stock.in_hand + @fences.sum(fence => fence.slats()) + @stock.lost
    == 24 + @traffic.trips / 3
  // The latest pull can be reversed: its fence has a place, and its lost slats are still counted.
  claim if @last_pull is some(pull) {
    is_in_a_field(pull.fence.x)
      and pull.index <= pull.fence_count <= @fences.size
      and pull.salvage.back + pull.salvage.lost == pull.fence.slats()
      and pull.salvage.lost <= @stock.lost
  }

// At least a meter from the edges, and clear of the road and its verges.
spec fn is_in_a_field(x: F32) -> Bool { 1 <= x <= 26.8 or 35.2 <= x <= 47 }

pub fn Winter.new(seed: u32) -> Winter {
  claim result.stock.in_hand == 12 and result.stock.lost == 0 and result.traffic.trips == 0
  claim result.last_pull is none

  (snow, weather) = (autumn.snow(), Weather(seed))
  wind = Wind(weather.speed, 0, snow.pack, autumn.fences)
  Winter { snow, weather, wind, fences: autumn.fences, traffic: Traffic(), dice: Dice { seed } }
}

pub fn Winter.step(edit self, seconds: F32) {
  // A winter's clock and its timetable run together for ten minutes, and then everything stops.
  claim if old @seconds >= 600 {
    identical(self, old self)
  } else {
    identical(@seconds, old @seconds + F64(seconds))
      and identical(@weather.timetable, (old @weather.timetable).after(seconds))
  }

  // A new stripe is begun, and the old snow hardens, exactly when a lull turns into a storm.
  claim @snow.pack.storm
    == old @snow.pack.storm + Int(@weather.is_stormy and not old @weather.is_stormy)
  claim identical(@fences, old @fences) and identical(@last_pull, old @last_pull)
  claim before flight.step(_, _, _, in_the_way, _) { identical(in_the_way, old @fences) }

  // No truck passes the stop line of a road that the page shows as closed.
  claim if @is_road_closed() and old @traffic.truck >= stop_line {
    not (@traffic.truck < stop_line) and @traffic.trips == old @traffic.trips
  }

  // Time loses no slat, even in a buried fence.
  claim @stock.lost == old @stock.lost and @stock.in_hand >= old @stock.in_hand

  if @is_over() { return }
  @seconds += seconds
  if @weather.step(seconds) { @snow.begin_storm() }
  @wind = Wind(@weather.speed, F32(@seconds), @snow.pack, @fences)
  flight.step(edit @snow, edit @dice, @wind, @fences, seconds)
  delivered = @traffic.slats_delivered()
  @traffic.step(edit @snow, edit @dice, @weather, seconds)
  @stock.receive(@traffic.slats_delivered() - delivered)
  @fox.step(edit @dice, @wind, @weather.is_stormy, seconds)
  is_closed = @is_road_closed()
  if is_closed { @seconds_closed += seconds }
  @gate_lowered = (@gate_lowered + (if is_closed { seconds } else { -seconds })).clamp(0, 1)
}

pub fn Winter.is_over(self) -> Bool { @seconds >= minutes_long * 60 }

// It's rounded up, so that 0 means that the winter is over.
pub fn Winter.seconds_left(self) -> Int { (minutes_long * 60 - @seconds).ceil().to_int_clamped() }

pub fn Winter.push_wind(edit self, speed: F32) {
  claim if old @seconds >= 600 { identical(self, old self) }
  claim identical(@weather.timetable, old @weather.timetable)
  claim identical(@last_pull, old @last_pull)

  if not @is_over() { @weather.push(speed) }
}

pub fn Winter.is_road_closed(self) -> Bool { road.is_closed(@snow.pack) }

// It's rounded down, so that 100 means that the road has never closed.
pub fn Winter.percent_open(self) -> Int {
  (100 - 100 * @seconds_closed / max(@seconds, 0.001)).to_int_clamped(0, 100)
}

pub fn Winter.slats_in_fences(self) -> Size { @fences.sum(fence => fence.slats()) }
