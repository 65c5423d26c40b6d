// Every flake of the winter, and the only five ways in which one can change its state. Other
// modules can't write these fields, so no mistake in the wind or the plough can make or lose snow.
import ./flake { Flake, place_at }
import ./road
import ./snowpack { Place, Snowpack }

pub type Snow {
  pub readonly airborne: List<Flake> = [],
  pub readonly pack: Snowpack,
  pub readonly blown_in: Size = 0,
  pub readonly counted_out: Size = 0,
}
  claim @blown_in == @airborne.size + @pack.lying + @counted_out

pub fn Snow.new() -> Snow { Snow { pack: Snowpack() } }

spec fn Snow.same_totals(self, other: Snow) -> Bool {
  @blown_in == other.blown_in and @counted_out == other.counted_out
}

// Each flake that's in the air is just as it is in `other`, apart from the one at `index`.
spec fn Snow.same_flakes_but(self, other: Snow, index: Size) -> Bool {
  @airborne.size <= other.airborne.size
    and every k, flying in @airborne { k == index or identical(flying, other.airborne[k]) }
}

// The flake that was at `index` in `other` has left the air, and the last one has taken its place.
spec fn Snow.has_lost_flake(self, other: Snow, index: Size) -> Bool {
  @airborne.size == other.airborne.size - 1
    and @same_flakes_but(other, index)
    and (index >= @airborne.size or identical(@airborne[index], other.airborne[@airborne.size]))
}

pub fn Snow.begin_storm(edit self) {
  claim @pack.storm == old @pack.storm + 1 and identical(@pack.columns, old @pack.columns)
  claim @same_totals(old self)

  @pack.begin_storm()
}

// Gives an airborne flake a new position and velocity.
pub fn Snow.steer(edit self, index: Size, moved: Flake) {
  claim identical(@pack, old @pack) and @same_totals(old self)
  claim identical(@airborne.get(index), some(moved)) and @same_flakes_but(old self, index)

  @airborne[index] = moved
}

pub fn Snow.blow_in(edit self, arrival: Flake) {
  claim @blown_in == old @blown_in + 1 and identical(@airborne, old @airborne + [arrival])
  claim identical(@pack, old @pack)

  @airborne.push(arrival)
  @blown_in += 1
}

// The flake at `index` strikes the snow under it. If that knocks a flake loose, it flies off as
// `kicked`. The striker stays in the air, to hop on or to settle.
pub fn Snow.strike(edit self, index: Size, kicked: Flake) {
  require index < @airborne.size

  // Only a landing flake dislodges another.
  proved require @airborne[index].has_landed_on(@pack)
  spec striker = old @airborne[index]
  spec struck = place_at(striker.at.x)
  claim if old @pack.top_grade(struck) is some(top) and striker.blow() > top.hardness {
    (old @pack).is_one_above(@pack, struck) and identical(@airborne, old @airborne + [kicked])
  } else {
    identical(self, old self)
  }

  claim @same_totals(old self)

  place = place_at(@airborne[index].at.x)
  grade = @pack.top_grade(place) else return
  if @airborne[index].blow() <= grade.hardness { return }
  @pack.remove_top(place)
  @airborne.push(kicked)
}

// Lays the flake at `index` on a column. The last airborne flake takes its index.
pub fn Snow.settle(edit self, index: Size, place: Place) {
  claim @pack.is_one_above(old @pack, place)
  claim @pack.columns[place].top_storm() == @pack.storm
  claim @has_lost_flake(old self, index) and @same_totals(old self)

  // Snow that a fence drops in a field never shuts the road, and more snow never opens it.
  claim if place < road.start or place >= road.end {
    road.is_closed(@pack) == road.is_closed(old @pack)
  }

  claim if road.is_closed(old @pack) { road.is_closed(@pack) }

  _ = @airborne.swap_remove(index)
  @pack.add(place)
}

// Counts the flake at `index` out if it's past an edge, and says whether it was. The last airborne
// flake then takes its index.
pub fn Snow.count_out(edit self, index: Size) -> Bool {
  require index < @airborne.size
  claim result == old @airborne[index].is_past_edge()
  claim @counted_out == old @counted_out + Int(result) and identical(@pack, old @pack)
  claim if result { @has_lost_flake(old self, index) } else { identical(self, old self) }

  if not @airborne[index].is_past_edge() { return false }
  _ = @airborne.swap_remove(index)
  @counted_out += 1
  true
}

// The plough throws a column's top flake into the air, however hard it is.
pub fn Snow.plough(edit self, place: Place, thrown: Flake) {
  proved require road.is_ploughed(place) and @pack.depth(place) > 0
  claim (old @pack).is_one_above(@pack, place)
  claim identical(@airborne, old @airborne + [thrown]) and @same_totals(old self)

  @pack.remove_top(place)
  @airborne.push(thrown)
}
