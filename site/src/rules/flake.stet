// A flake in the air, and how meters relate to the snowpack's columns and flakes. x runs east from
// the field's west edge, and y runs up from the bare ground.
import shading { Vec2 }
import ./snowpack { Place, Snowpack, column_count }

pub const column_width: F32 = 0.1
pub const field_width: F32 = column_width * F32(column_count)

// One flake makes its column this much deeper.
pub const millimeters_deep = 5

// `weight` runs from 0 for a wisp to 1 for a hard grain.
pub data Flake { at: Vec2, velocity: Vec2, weight: F32 }

// The force that it lands with, which is the square of its speed.
pub fn Flake.blow(self) -> Int { @velocity.length_squared().to_int_clamped() }

pub fn Flake.is_past_edge(self) -> Bool {
  claim result == (@at.x < 0 or @at.x > 48)

  @at.x < 0 or @at.x > field_width
}

// Whether it has come down to the snow that's under it now, or to bare ground.
pub fn Flake.has_landed_on(self, pack: Snowpack) -> Bool {
  // The margins only allow for rounding.
  spec surface = F64(pack.depth(place_at(@at.x))) * 0.005
  claim if F64(@at.y) > surface * 1.00001 { not result }
  claim if F64(@at.y) <= surface * 0.99999 { result }

  @at.y <= meters_deep(pack.depth(place_at(@at.x)))
}

// The column that's nearest to x.
pub fn place_at(x: F32) -> Place { (x / column_width).to_int_clamped(0, column_count - 1) }

pub fn middle_of(place: Int) -> F32 { (F32(place) + 0.5) * column_width }

pub fn meters_deep(flakes: Int) -> F32 { F32(flakes) * (F32(millimeters_deep) / 1000) }
