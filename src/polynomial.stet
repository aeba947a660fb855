// Sine and cosine by a minimax polynomial, in 32-bit integers.
import ./fixed { Angle, Offset, Q15, SinCos, quarter_turn }

pub table Table | degree: Int {
  cubic         | 3
  quintic       | 5
  septic        | 7
}

// The coefficients of x, x^3, x^5 and x^7, in Q16. The Remez algorithm chose them to make the worst
// absolute error against sin(x * pi / 2) as small as it can be, for x from 0 to 1. Their signs
// alternate, and are left out so that a product can use all 32 bits.
const cubic: [u32; 2] = [101_454, 36_212]
const quintic: [u32; 3] = [102_912, 42_082, 4709]
const septic: [u32; 4] = [102_943, 42_329, 5206, 284]

pub fn sin_cos(angle: Angle, table: Table) -> SinCos {
  claim never allocates
  claim never frees
  claim never panics
  claim terminates

  offset = fixed.offset_in_quadrant(angle)
  first = SinCos { sin: sine(offset, table), cos: sine(quarter_turn - offset, table) }
  fixed.rotate_to_quadrant(angle, first)
}

// The sum wraps, as angles do.
pub proof fn half_a_turn_negates(angle: Angle, table: Table) {
  claim sin_cos(angle +% fixed.half_turn, table).sin == -sin_cos(angle, table).sin
  claim sin_cos(angle +% fixed.half_turn, table).cos == -sin_cos(angle, table).cos
}

// Evaluates the polynomial by Horner's rule. An offset is x in Q14, and the square and the sum are
// in Q16. Keeping the square in Q15 would add a unit to the worst error.
inline fn sine(offset: Offset, table: Table) -> Q15 {
  x = u32(offset)
  square = (x * x) >> 12
  sum = match table {
    :cubic => cubic[0] - times(square, cubic[1])
    :quintic => quintic[0] - times(square, quintic[1] - times(square, quintic[2]))
    :septic => {
      inner = septic[2] - times(square, septic[3])
      septic[0] - times(square, septic[1] - times(square, inner))
    }
  }

  fixed.saturate(i32((sum * x + (1 << 14)) >> 15))  // Rounds from Q30.
}

// Multiplies in Q16.
inline fn times(a: u32, b: u32) -> u32 { (a * b) >> 16 }
