// Where the road crosses the field, and when it's closed.
import ./snowpack { Snowpack }

// The road covers the columns from `start` up to, but not including, `end`.
pub const start = 290
pub const end = 330

// The plough also clears this many columns on each side.
pub const verge = 22

// The depth that's marked on the road's poles, in flakes.
pub const limit = 100

pub spec fn is_ploughed(place: Int) -> Bool { start - verge <= place < end + verge }

pub fn deepest(pack: Snowpack) -> Size {
  claim every place in start..end { pack.depth(place) <= result }
  claim any place in start..end { pack.depth(place) == result }

  var found = pack.depth(start)
  for place in start..end { found = max(found, pack.depth(place)) }
  found
}

// This is worked out from the snow each time, so there's no flag that could go stale.
pub fn is_closed(pack: Snowpack) -> Bool {
  claim result == any place in start..end { pack.columns[place].depth > limit }

  deepest(pack) > limit
}
