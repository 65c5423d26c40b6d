// The snow that lies on one narrow strip of ground, as a stack of stripes.

// Storms are numbered from 1, in the order that they blow.
pub type Storm = Int where it >= 1

// The flakes that settled here during one storm, and haven't left since.
pub data Stripe { storm: Storm, flakes: Int }

// `stripes` runs from the ground up, and `depth` is counted in flakes.
pub type Column { pub readonly stripes: List<Stripe> = [], pub readonly depth: Size = 0 }
  claim @depth == @stripes.sum(stripe => stripe.flakes)
  claim every stripe in @stripes { stripe.flakes >= 1 }
  // No storm has two stripes, and newer snow always lies on older.
  claim every upper in 0..@stripes.size {
    every lower in 0..upper { @stripes[lower].storm < @stripes[upper].storm }
  }

pub fn Column.new() -> Column { Column {} }

// The storm that left the flake on top, or none if the ground is bare.
pub fn Column.top_storm(self) -> Storm? {
  claim (result is none) == (@depth == 0)
  claim if result is some(top) {
    @has_nothing_after(top) and any stripe in @stripes { stripe.storm == top }
  }

  @stripes.last()?.storm
}

pub spec fn Column.flakes_from(self, storm: Int) -> Int {
  @stripes.sum(stripe => if stripe.storm == storm { stripe.flakes } else { 0 })
}

pub spec fn Column.has_nothing_after(self, storm: Int) -> Bool {
  every stripe in @stripes { stripe.storm <= storm }
}

// This column has one more flake than `other` from `storm`, and as many from every other storm.
pub spec fn Column.has_one_more_than(self, other: Column, storm: Storm?) -> Bool {
  every each: Storm {
    @flakes_from(each) == other.flakes_from(each) + Int(storm == each)
  }
}

// Lays a flake on top. It goes into the stripe of its own storm, and no other.
pub fn Column.add(edit self, storm: Storm) {
  proved require @has_nothing_after(storm)
  claim @depth == old @depth + 1
  claim @top_storm() == storm and @has_nothing_after(storm)
  claim @has_one_more_than(old self, storm)

  if @top_storm() == storm {
    @stripes[@stripes.size - 1].flakes += 1
  } else {
    @stripes.push(Stripe { storm, flakes: 1 })
  }

  @depth += 1
}

// Takes the top flake away. A stripe goes with its last flake.
pub fn Column.remove_top(edit self) {
  proved require @depth > 0
  claim @depth == old @depth - 1
  claim (old self).has_one_more_than(self, old @top_storm())

  top = @stripes.size - 1
  if @stripes[top].flakes == 1 { @stripes.truncate(top) } else { @stripes[top].flakes -= 1 }
  @depth -= 1
}
