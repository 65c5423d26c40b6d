// The counts that tests expect, whether they read them from a winter or from the page.
import ./sim/winter { Winter }

pub data Slats { in_hand: Int, in_fences: Int, lost: Int = 0, delivered: Int = 0 }

pub const opening_slats = Slats { in_hand: 12, in_fences: 12 }

pub fn Slats.of(winter: Winter) -> Slats {
  Slats {
    in_hand: winter.stock.in_hand,
    in_fences: winter.slats_in_fences(),
    lost: winter.stock.lost,
    delivered: winter.traffic.slats_delivered(),
  }
}

pub data Flakes { airborne: Int, lying: Int, counted_out: Int, blown_in: Int }

pub fn Flakes.of(winter: Winter) -> Flakes {
  snow = winter.snow
  Flakes {
    airborne: snow.airborne.size,
    lying: snow.pack.lying,
    counted_out: snow.counted_out,
    blown_in: snow.blown_in,
  }
}

pub fn Flakes.add_up(self) -> Bool { @airborne + @lying + @counted_out == @blown_in }
