// Putting back the fence that was last pulled up.
part of winter

// How long a pull can be undone for, by the winter's own clock.
pub const undo_seconds = 10

// A fence that was pulled up when the clock read `seconds`. It was at `index` in the winter's list,
// which had `fence_count` in it afterward.
data Pull { fence: Fence, salvage: Salvage, seconds: F64, index: Size, fence_count: Size }

// Only a pull shortens the list, and this is the latest, so it has grown exactly if one was set.
fn Winter.has_set_fence_since(self, pull: Pull) -> Bool { @fences.size > pull.fence_count }

// The latest pull, until it's undone or its time runs out.
fn Winter.recent_pull(self) -> Pull? {
  pull = try @last_pull
  if @seconds - pull.seconds >= undo_seconds { none } else { pull }
}

// Whether there's a pull to offer an undo for, though that may still be refused.
pub fn Winter.has_pull_to_undo(self) -> Bool {
  claim result
    == (@last_pull is some(pull) and not (@seconds - pull.seconds >= 10 or @seconds >= 600))

  not @is_over() and @recent_pull() is not none
}

// Why this pull can't be undone, or none if it can.
fn Winter.refusal_to_undo(self, pull: Pull) -> Refusal? {
  if @is_over() { return :winter_over }

  // The wind can uncover a close neighbor or a sixth fence, and a pull that's undone at once has to
  // leave even those as they were.
  has_built = @has_set_fence_since(pull)
  has_played_on = has_built or @seconds > pull.seconds
  if has_played_on and @standing_fence_near(pull.fence.x) is not none { return :too_close }
  if has_built and @is_standing(pull.fence) and @fences_left() == 0 { return :none_left_to_undo }
  if pull.salvage.back > @stock.in_hand {
    return :too_few_to_undo(pull.salvage.back, @stock.in_hand)
  }

  none
}

// The fence goes back to its old place in the list, since a flake meets the fences in that order.
pub fn Winter.undo_pull(edit self) {
  spec was = old self
  claim if fails { identical(self, was) }
  claim if not was.has_pull_to_undo() { fails }

  // The fence and its slats go back, the pull is forgotten, and nothing else changes.
  claim if succeeds {
    was.last_pull is some(pull)
      and identical(@fences, was.fences[..pull.index] + [pull.fence] + was.fences[pull.index..])
      and @stock.in_hand == was.stock.in_hand - pull.salvage.back
      and @stock.lost == was.stock.lost - pull.salvage.lost
  }

  claim if succeeds {
    identical(self, Winter { ..was, fences: @fences, stock: @stock, last_pull: none })
  }

  // However deep the snow is, only a neighbor, a lack of slats or a sixth fence can stop it.
  claim if was.has_pull_to_undo() and was.last_pull is some(pull) and fails {
    pull.salvage.back > was.stock.in_hand
      or was.fences.count(fence => was.is_standing(fence)) >= 5
      or any fence in was.fences { was.can_reach(fence, pull.fence.x) }
  }

  // Once play has gone on, it never crowds a standing fence.
  claim if succeeds and was.last_pull is some(pull) {
    if was.seconds > pull.seconds or was.fences.size > pull.fence_count {
      not any fence in was.fences { was.can_reach(fence, pull.fence.x) }
    }
  }

  // Nobody gets a sixth fence by pulling one up, setting another and undoing the pull.
  claim if succeeds and was.last_pull is some(pull) and was.fences.size > pull.fence_count {
    @fences.count(fence => @is_standing(fence))
      <= max(5, was.fences.count(fence => was.is_standing(fence)))
  }

  pull = @recent_pull() else fail Refusal.nothing_to_undo
  if @refusal_to_undo(pull) is some(refusal) { fail refusal }
  @fences.insert(pull.index, pull.fence)
  @stock.undo_salvage(pull.salvage)
  @last_pull = none
}
