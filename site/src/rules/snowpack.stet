// All the snow that's lying, in columns from west to east, and how hard it has grown.
import ./column { Column, Storm }

pub const column_count = 480

pub type Place = Int where 0 <= it < column_count

// A hardness is in the same units as a landing flake's blow.
pub table Grade | hardness: Int {
  powder        | 30
  crust         | 90
  slab          | 260
  ice           | 700
}

// `age` is how many storms have begun since the snow settled.
pub table grade_at_age(age: Int) -> Grade {
  ..=0  => :powder
  1     => :crust
  2..=4 => :slab
  else  => :ice
}

pub proof fn snow_never_softens(younger: Int, older: Int) {
  claim if younger <= older {
    grade_at_age(younger).hardness <= grade_at_age(older).hardness
  }
}

// `storm` is the one that's blowing, or that blew last.
pub type Snowpack {
  pub readonly columns: List<Column>,
  pub readonly lying: Size = 0,
  pub readonly storm: Storm = 1,
} where columns.size == column_count
  claim @lying == @columns.sum(column => column.depth)
  claim every column in @columns { column.has_nothing_after(@storm) }

pub fn Snowpack.new() -> Snowpack { Snowpack { columns: List.filled(column_count, Column()) } }

pub fn Snowpack.depth(self, place: Place) -> Size { @columns[place].depth }

// The grade of the flake on top, or none if the ground is bare.
pub fn Snowpack.top_grade(self, place: Place) -> Grade? {
  claim (result is none) == (@depth(place) == 0)
  claim if @columns[place].stripes.last() is some(top) {
    result == grade_at_age(@storm - top.storm)
  }

  grade_at_age(@storm - try @columns[place].top_storm())
}

spec fn Snowpack.differs_only_at(self, other: Snowpack, place: Place) -> Bool {
  @storm == other.storm and every elsewhere in 0..column_count {
    elsewhere == place or identical(@columns[elsewhere], other.columns[elsewhere])
  }
}

// This is `other` with one flake laid on top at `place`. Every other flake keeps its stripe.
pub spec fn Snowpack.is_one_above(self, other: Snowpack, place: Place) -> Bool {
  @depth(place) == other.depth(place) + 1
    and @columns[place].has_one_more_than(other.columns[place], @columns[place].top_storm())
    and @differs_only_at(other, place)
}

pub fn Snowpack.begin_storm(edit self) {
  claim @storm == old @storm + 1 and identical(@columns, old @columns)

  @storm += 1
}

pub fn Snowpack.add(edit self, place: Place) {
  claim @is_one_above(old self, place)
  claim @columns[place].top_storm() == @storm

  @columns[place].add(@storm)
  @lying += 1
}

pub fn Snowpack.remove_top(edit self, place: Place) {
  proved require @depth(place) > 0
  claim (old self).is_one_above(self, place)

  @columns[place].remove_top()
  @lying -= 1
}
