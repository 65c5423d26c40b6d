// Setting fences and pulling them up, and where that's refused.
part of winter

// No fence can be set while this many stand. Those that are buried don't count.
const fence_supply = 5

// How near a fence has to be to pull it up, which is also how close two can stand.
const arms_reach: F32 = 0.9

// Without this limit, fence upon fence would raise the drifts out of the picture.
const deepest_footing: F32 = 4

fn Winter.slats_showing(self, fence: Fence) -> Size {
  fence.slats_above(@wind.air_at(fence.x).surface)
}

fn Winter.is_standing(self, fence: Fence) -> Bool { @slats_showing(fence) > 0 }

pub fn Winter.fences_left(self) -> Int {
  // A gale can uncover a fence that has already been replaced.
  max(fence_supply - @fences.count(fence => @is_standing(fence)), 0)
}

// The index of the nearest standing fence, if one is within reach of x.
fn Winter.standing_fence_near(self, x: F32) -> Size? {
  var nearest: Size? = none, least = arms_reach
  for index, fence in @fences {
    invariant if nearest is some(k) {
      k < index and @can_reach(@fences[k], x) and identical(least, (@fences[k].x - x).abs())
    } else {
      identical(least, arms_reach)
    }

    invariant not any k in 0..index {
      @is_standing(@fences[k]) and (@fences[k].x - x).abs() < least
    }

    distance = (fence.x - x).abs()
    if @is_standing(fence) and distance < least { (nearest, least) = (index, distance) }
  }

  nearest
}

// Why no fence at all can be set at x, or none if one can.
fn Winter.refusal_at(self, x: F32) -> Refusal? {
  claim (result == :winter_over) == (@seconds >= 600)

  if @is_over() { return :winter_over }
  if not (1 <= x <= field_width - 1) { return :off_the_field }
  if F32(road.start - road.verge) <= x / column_width <= F32(road.end + road.verge) {
    return :on_the_road
  }

  if @standing_fence_near(x) is not none { return :too_close }
  if @wind.air_at(x).surface > deepest_footing { return :too_deep }
  if @fences_left() == 0 { return :none_left }
  none
}

// Why this fence can't be set, or none if it can.
pub fn Winter.refusal_of(self, fence: Fence) -> Refusal? {
  claim (result is none) == (@refusal_at(fence.x) is none and fence.slats() <= @stock.in_hand)

  // The player is only told of a lack of slats if more of them would help.
  claim if result is some(:too_few_slats(needed, in_hand)) {
    @refusal_at(fence.x) is none and needed == fence.slats() and in_hand == @stock.in_hand
  }

  if @refusal_at(fence.x) is some(refusal) { return refusal }
  if fence.slats() > @stock.in_hand { return :too_few_slats(fence.slats(), @stock.in_hand) }
  none
}

// A fence stands on top of whatever snow is there.
pub fn Winter.plan_fence(self, x: F32, height: F32, gap: F32) -> Fence {
  Fence { x, foot: @wind.air_at(x).surface, height, gap }
}

pub fn Winter.set_fence(edit self, fence: Fence) {
  claim succeeds == (old @refusal_at(fence.x) is none and fence.slats() <= old @stock.in_hand)
  claim if fails { identical(self, old self) } else { identical(@fences, old @fences + [fence]) }
  claim if succeeds { @fences.count(each => @is_standing(each)) <= 5 }
  claim if succeeds { @stock.in_hand == old @stock.in_hand - fence.slats() }
  claim identical(@snow, old @snow) and identical(@last_pull, old @last_pull)

  if @refusal_of(fence) is some(refusal) { fail refusal }
  @stock.spend(fence.slats())
  @fences.push(fence)
}

spec fn Winter.can_reach(self, fence: Fence, x: F32) -> Bool {
  @is_standing(fence) and (fence.x - x).abs() < 0.9
}

// Returns none if no fence is standing near x.
pub fn Winter.pull_up_fence(edit self, x: F32) -> Salvage? {
  spec was = old self
  claim fails == (was.seconds >= 600)
  claim if fails or result is none { identical(self, was) }
  claim identical(@snow, was.snow)
  claim if succeeds {
    (result is not none) == any fence in was.fences { was.can_reach(fence, x) }
  }

  // The player never loses a fence when another stood nearer to the tap, and the rest all stay.
  claim if succeeds and result is some(salvage) {
    any k, pulled in was.fences {
      identical(@fences, was.fences[..k] + was.fences[k + 1..])
        and was.can_reach(pulled, x)
        and salvage.back == pulled.slats_above(was.wind.air_at(pulled.x).surface)
        and salvage.lost == pulled.slats() - salvage.back
        and not any other in was.fences {
          was.is_standing(other) and (other.x - x).abs() < (pulled.x - x).abs()
        }
    }
  }

  // What the player is told is what happened, and no fence is pulled up for nothing.
  claim if succeeds and result is some(salvage) {
    @stock.in_hand == was.stock.in_hand + salvage.back
      and @stock.lost == was.stock.lost + salvage.lost
      and salvage.back > 0
  }

  // What's kept for an undo is the very fence that went, with the time and what became of its
  // slats.
  claim if succeeds and result is some(salvage) {
    @last_pull is some(pull)
      and identical(was.fences, @fences[..pull.index] + [pull.fence] + @fences[pull.index..])
      and pull.fence_count == @fences.size
      and pull.salvage == salvage
      and identical(pull.seconds, was.seconds)
  }

  if @is_over() { fail Refusal.winter_over }
  index = try @standing_fence_near(x)
  back = @slats_showing(@fences[index])
  fence = @fences.remove(index)
  salvage = Salvage { back, lost: fence.slats() - back }
  @stock.add_salvage(salvage)
  @last_pull = Pull { fence, salvage, seconds: @seconds, index, fence_count: @fences.size }
  salvage
}
