// All the snow that's lying, in columns from west to east, and how hard it has grown.
import ./column { Column, Storm }

pub const column_count = 480

pub type Place = Int where 0 <= it < column_count

// A hardness is in the same units as a landing flake's blow.
pub table Grade | hardness: Int {
  powder        | 30
  crust         | 90
  slab          | 260
  ice           | 700
}

// `age` is how many storms have begun since the snow settled.
pub table grade_at_age(age: Int) -> Grade {
  ..=0  => :powder
  1     => :crust
  2..=4 => :slab
  else  => :ice
}

pub proof fn snow_never_softens(younger: Int, older: Int) {
  claim if younger <= older {
    grade_at_age(younger).hardness <= grade_at_age(older).hardness
  }
}

// `storm` is the one that's blowing, or that blew last.
pub type Snowpack {
  pub readonly columns: List<Column>,
  pub readonly lying: Size = 0,
  pub readonly storm: Storm = 1,
} where columns.size == column_count
  claim @lying == @columns.sum(column => column.depth)
  claim every column in @columns { column.has_nothing_after(@storm) }

pub fn Snowpack.new() -> Snowpack { Snowpack { columns: List.filled(column_count, Column()) } }

pub fn Snowpack.depth(self, place: Place) -> Size { @columns[place].depth }

// The grade of the flake on top, or none if the ground is bare.
pub fn Snowpack.top_grade(self, place: Place) -> Grade? {
  grade_at_age(@storm - try @columns[place].top_storm())
}

pub spec fn Snowpack.differs_only_at(self, other: Snowpack, place: Place) -> Bool {
  @storm == other.storm and every elsewhere in 0..column_count {
    elsewhere == place or identical(@columns[elsewhere], other.columns[elsewhere])
  }
}

pub fn Snowpack.begin_storm(edit self) {
  claim @storm == old @storm + 1 and identical(@columns, old @columns)

  @storm += 1
}

pub fn Snowpack.add(edit self, place: Place) {
  claim @depth(place) == old @depth(place) + 1 and @differs_only_at(old self, place)
  claim @columns[place].top_storm() == @storm

  @columns[place].add(@storm)
  @lying += 1
}

pub fn Snowpack.remove_top(edit self, place: Place) {
  proved require @depth(place) > 0
  claim @depth(place) == old @depth(place) - 1 and @differs_only_at(old self, place)

  @columns[place].remove_top()
  @lying -= 1
}
