// Sine and cosine by a polynomial, in 32-bit integers. It's a built-in minimax one, or the user's.
import ./fixed { Angle, Offset, Q15, SinCos, quarter_turn }

pub table Table | degree: Int {
  cubic         | 3
  quintic       | 5
  septic        | 7
}

// The coefficients of x, x^3, x^5 and x^7, in Q16. The Remez algorithm chose them to make the worst
// absolute error against sin(x * pi / 2) as small as it can be, for x from 0 to 1. Their signs
// alternate, and are left out so that a product can use all 32 bits.
const cubic: [u32; 2] = [101_454, 36_212]
const quintic: [u32; 3] = [102_912, 42_082, 4709]
const septic: [u32; 4] = [102_943, 42_329, 5206, 284]

pub fn sin_cos(angle: Angle, table: Table) -> SinCos {
  claim never allocates
  claim never frees
  claim never panics
  claim terminates

  offset = fixed.offset_in_quadrant(angle)
  first = SinCos { sin: sine(offset, table), cos: sine(quarter_turn - offset, table) }
  fixed.rotate_to_quadrant(angle, first)
}

// The sum wraps, as angles do.
pub proof fn half_a_turn_negates(angle: Angle, table: Table) {
  claim sin_cos(angle +% fixed.half_turn, table).sin == -sin_cos(angle, table).sin
  claim sin_cos(angle +% fixed.half_turn, table).cos == -sin_cos(angle, table).cos
}

// Evaluates the polynomial by Horner's rule. An offset is x in Q14, and the square and the sum are
// in Q16. Keeping the square in Q15 would add a unit to the worst error.
inline fn sine(offset: Offset, table: Table) -> Q15 {
  x = u32(offset)
  square = (x * x) >> 12
  sum = match table {
    :cubic => cubic[0] - times(square, cubic[1])
    :quintic => quintic[0] - times(square, quintic[1] - times(square, quintic[2]))
    :septic => {
      inner = septic[2] - times(square, septic[3])
      septic[0] - times(square, septic[1] - times(square, inner))
    }
  }

  fixed.saturate(i32((sum * x + (1 << 14)) >> 15))  // Rounds from Q30.
}

// Multiplies in Q16.
inline fn times(a: u32, b: u32) -> u32 { (a * b) >> 16 }

// In Q16, with a magnitude under 2.
pub type Coefficient = i32 where -(2 << 16) < it < 2 << 16

// The coefficients of x, x^3, x^5, x^7 and x^9, or the first few of them.
pub type Coefficients = List<Coefficient> where is_within_limits(it)

pub const max_coefficients = 5

// The limit on the magnitudes is what keeps every product within 32 bits.
fn is_within_limits(coefficients: [Coefficient]) -> Bool {
  1 <= coefficients.size <= max_coefficients
    and coefficients[1..].sum(coefficient => Int(coefficient).abs()) < 1 << 16
}

// A built-in table's coefficients, with their signs.
pub fn Table.coefficients(self) -> Coefficients {
  match self {
    :cubic => [i32(cubic[0]), -i32(cubic[1])]
    :quintic => [i32(quintic[0]), -i32(quintic[1]), i32(quintic[2])]
    :septic => [i32(septic[0]), -i32(septic[1]), i32(septic[2]), -i32(septic[3])]
  }
}

// The same steps, for any mix of signs. The built-in tables don't use this, since finding the signs
// as it runs would slow them by up to a third.
pub fn custom_sin_cos(angle: Angle, coefficients: Coefficients) -> SinCos {
  claim never allocates
  claim never frees
  claim never panics
  claim terminates

  offset = fixed.offset_in_quadrant(angle)
  sin = custom_sine(offset, coefficients)
  cos = custom_sine(quarter_turn - offset, coefficients)
  fixed.rotate_to_quadrant(angle, SinCos { sin, cos })
}

inline fn custom_sine(offset: Offset, coefficients: Coefficients) -> Q15 {
  x = u32(offset)
  square = (x * x) >> 12
  var sum: i32 = coefficients[coefficients.size - 1]
  for i in reverse 0..coefficients.size - 1 {
    sum = coefficients[i] + with_sign_of(sum, times(square, u32(sum.abs())))
  }

  fixed.saturate(with_sign_of(sum, (u32(sum.abs()) * x + (1 << 14)) >> 15))
}

// A product can need all 32 bits, so it's made of magnitudes, and gets its sign afterward.
inline fn with_sign_of(sum: i32, magnitude: u32) -> i32 {
  if sum < 0 { -i32(magnitude) } else { i32(magnitude) }
}
