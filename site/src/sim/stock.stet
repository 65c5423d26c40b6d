// The slats that aren't in a fence. A winter claims that these and its fences' always add up.

const opening_slats = 12

pub data Stock { in_hand: Size = opening_slats, lost: Size = 0 }

// What became of the slats of a fence that was pulled up.
pub data Salvage { back: Size, lost: Size }

pub fn Stock.receive(edit self, slats: Size) { @in_hand += slats }

pub fn Stock.spend(edit self, slats: Size) {
  proved require slats <= @in_hand

  @in_hand -= slats
}

pub fn Stock.add_salvage(edit self, salvage: Salvage) {
  @in_hand += salvage.back
  @lost += salvage.lost
}

pub fn Stock.undo_salvage(edit self, salvage: Salvage) {
  proved require salvage.back <= @in_hand and salvage.lost <= @lost

  @in_hand -= salvage.back
  @lost -= salvage.lost
}
