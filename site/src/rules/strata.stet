// How the stripes of two neighboring columns join up on the face of a cut.
import ./column { Column, Stripe }

// Where a stripe begins and ends in one column, in flakes above the ground.
pub data Span { bottom: Int, top: Int }

// One storm's stripe, from a column to the next. It thins to nothing on a side that lacks it.
pub data Stratum { storm: Int, west: Span, east: Span }

// The span starts on all the older snow, and is as thick as what the storm left.
spec fn is_span_of(span: Span, stripes: [Stripe], storm: Int) -> Bool {
  span.bottom == depth_through(stripes, storm - 1) and span.top == depth_through(stripes, storm)
}

spec fn depth_through(stripes: [Stripe], storm: Int) -> Int {
  stripes.sum(stripe => if stripe.storm <= storm { stripe.flakes } else { 0 })
}

spec fn has_storm(stripes: [Stripe], storm: Int) -> Bool {
  any stripe in stripes { stripe.storm == storm }
}

spec fn shows_all(strata: [Stratum], stripes: [Stripe]) -> Bool {
  every stripe in stripes {
    any stratum in strata { stratum.storm == stripe.storm }
  }
}

spec fn is_newest_first(strata: [Stratum]) -> Bool {
  every lower in 0..strata.size {
    every upper in 0..lower { strata[upper].storm > strata[lower].storm }
  }
}

spec fn Stratum.is_true_to(self, west: Column, east: Column) -> Bool {
  (has_storm(west.stripes, @storm) or has_storm(east.stripes, @storm))
    and is_span_of(@west, west.stripes, @storm)
    and is_span_of(@east, east.stripes, @storm)
}

// There's exactly one stratum for each storm whose snow lies in either column, however many.
pub fn strata_between(west: Column, east: Column) -> List<Stratum> {
  claim shows_all(result, west.stripes) and shows_all(result, east.stripes)
  claim is_newest_first(result)
  claim every stratum in result { stratum.is_true_to(west, east) }
  claim terminates

  var in_west = Digger(west), in_east = Digger(east), strata = List<Stratum>()
  spec var level = max(in_west.next_storm(), in_east.next_storm())
  while in_west.depth > 0 or in_east.depth > 0 {
    invariant in_west.is_down_to(level, west) and in_east.is_down_to(level, east)
    invariant shows_all(strata, west.stripes[in_west.stripes.size..])
    invariant shows_all(strata, east.stripes[in_east.stripes.size..])
    invariant every stratum in strata { stratum.storm > level and stratum.is_true_to(west, east) }
    decreases in_west.stripes.size + in_east.stripes.size

    storm = max(in_west.next_storm(), in_east.next_storm())

    // On each side, the depth before the dig is the span's top, and the depth after is its bottom.
    proof depth_is_what_is_left(in_west, storm, west)
    proof depth_is_what_is_left(in_east, storm, east)
    strata.push(Stratum { storm, west: in_west.dig(storm), east: in_east.dig(storm) })
    proof depth_is_what_is_left(in_west, storm - 1, west)
    proof depth_is_what_is_left(in_east, storm - 1, east)
    spec level = storm - 1
  }

  strata
}

// Goes down through a column's stripes. Its fields are what's left below it.
type Digger { stripes: [Stripe], depth: Int }

fn Digger.new(column: Column) -> Digger { Digger { stripes: column.stripes, depth: column.depth } }

fn Digger.next_storm(self) -> Int { @stripes.last()?.storm else 0 }

// The span is empty if the storm left nothing here.
fn Digger.dig(edit self, storm: Int) -> Span {
  top = @depth
  if @stripes.last() is some(stripe) and stripe.storm == storm {
    @depth -= stripe.flakes
    @stripes = @stripes[..@stripes.size - 1]
  }

  Span { bottom: @depth, top }
}

// What's left is the column's snow from storms up to `level`.
spec fn Digger.is_down_to(self, level: Int, column: Column) -> Bool {
  @stripes.size <= column.stripes.size
    and @stripes == column.stripes[..@stripes.size]
    and @depth == @stripes.sum(stripe => stripe.flakes)
    and every k, stripe in column.stripes { (k < @stripes.size) == (stripe.storm <= level) }
}

proof fn depth_is_what_is_left(digger: Digger, level: Int, column: Column) {
  require digger.is_down_to(level, column)
  claim digger.depth == depth_through(column.stripes, level)
}
