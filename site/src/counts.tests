// The counts that tests expect, whether they read them from a winter or from the page.

pub data Slats { in_hand: Int, in_fences: Int, lost: Int = 0, delivered: Int = 0 }

pub const opening_slats = Slats { in_hand: 12, in_fences: 12 }

pub data Flakes { airborne: Int, lying: Int, counted_out: Int, blown_in: Int }

pub fn Flakes.add_up(self) -> Bool { @airborne + @lying + @counted_out == @blown_in }
