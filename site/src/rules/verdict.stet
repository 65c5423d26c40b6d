// What a finished winter has earned.

// The share of the winter, in percent, for which each medal needs the road open.
pub const gold = 90
pub const silver = 80
pub const bronze = 70

pub type Verdict = practice | no_medal | bronze | silver | gold

pub fn Verdict.of(percent: Int, is_practice: Bool) -> Verdict {
  claim is_earned(result, percent, is_practice)

  if is_practice { return :practice }
  if percent >= gold { return :gold }
  if percent >= silver { return :silver }
  if percent >= bronze { :bronze } else { :no_medal }
}

pub spec fn is_earned(verdict: Verdict, percent: Int, is_practice: Bool) -> Bool {
  (verdict == :practice) == is_practice and match verdict {
    :practice => true
    :no_medal => percent < 70
    :bronze => 70 <= percent < 80
    :silver => 80 <= percent < 90
    :gold => 90 <= percent
  }
}

// Keeping the road open for longer never costs a medal.
pub proof fn better_is_never_worse(worse: Int, better: Int) {
  claim if worse <= better {
    Int(Verdict.of(worse, false)) <= Int(Verdict.of(better, false))
  }
}
