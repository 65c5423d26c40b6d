// Rules that compare two winters, or follow one through two calls. The game calls nothing here.
part of winter

// This is an optional since a step isn't proved to return.
fn Winter.after(self, seconds: F32) -> Winter? {
  var later = self
  later.step(seconds)
  later
}

// Slats move no snow: however they're shared out, and whichever pull last moved some, a step does
// the same to everything else.
pub proof fn slats_move_no_snow(one: Winter, other: Winter, seconds: F32) {
  claim if differs_only_in_slats(one, other)
      and one.after(seconds) is some(a)
      and other.after(seconds) is some(b) {
    differs_only_in_slats(a, b)
  }
}

spec fn differs_only_in_slats(one: Winter, other: Winter) -> Bool {
  identical(one, Winter { ..other, stock: one.stock, last_pull: one.last_pull })
}

// A pull that's undone at once is never refused, and leaves no trace but that there's nothing more
// to undo. By slats_move_no_snow, that makes no difference to any later step.
fn Winter.pull_and_undo(edit self, x: F32) {
  require not @is_over() and @standing_fence_near(x) is not none
  claim succeeds
  claim identical(self, Winter { ..old self, last_pull: none })

  _ = @pull_up_fence(x)
  @undo_pull()
}
