// The number formats that both kernels use, and the symmetry that lets them work in one quadrant.

// An angle in 65,536ths of a turn.
pub type Angle = u16

// A value in 32,768ths. It's never -32768, so it can always be negated.
pub type Q15 = i16 where it >= -32_767

pub data SinCos { sin: Q15, cos: Q15 }

pub const quarter_turn = 1 << 14
pub const half_turn = 1 << 15
pub const full_turn = 1 << 16

// An angle from the start of a quadrant to its end.
pub type Offset = i32 where 0 <= it <= quarter_turn

pub inline fn offset_in_quadrant(angle: Angle) -> Offset { i32(angle % quarter_turn) }

pub inline fn saturate(value: i32) -> Q15 {
  claim if value > 32_767 { result == 32_767 }
  claim if value < -32_767 { result == -32_767 }
  claim if -32_767 <= value <= 32_767 { result == value }

  i16(value.clamp(-32_767, 32_767))
}

// Returns an angle's sine and cosine, given those of its offset in its quadrant.
pub inline fn rotate_to_quadrant(angle: Angle, first: SinCos) -> SinCos {
  is_odd = angle & quarter_turn != 0
  sin = if is_odd { first.cos } else { first.sin }
  cos = if is_odd { -first.sin } else { first.cos }
  is_second_half = angle >= half_turn
  SinCos {
    sin: if is_second_half { -sin } else { sin },
    cos: if is_second_half { -cos } else { cos },
  }
}
