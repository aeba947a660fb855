// Sine and cosine by a polynomial, in 32-bit integers. First comes the kernel for a user's table,
// then the faster one for the minimax polynomials, and last the steps that both take.
import ./fixed { Angle, Offset, Q15, SinCos, quarter_turn }
import ./porting

// ---- A user's table ----

// In Q16, with a magnitude under 2.
pub type Coefficient = i32 where -(2 << 16) < it < 2 << 16

// The coefficients of x, x^3, x^5, x^7 and x^9, or the first few of them.
pub type Coefficients = List<Coefficient> where is_within_limits(it)

pub const max_coefficients = 5

// The limit on the magnitudes is what keeps every product within 32 bits.
fn is_within_limits(k: [Coefficient]) -> Bool {
  claim result == (1 <= k.size <= 5 and k[1..].sum(later => Int(later).abs()) < 65_536)

  1 <= k.size <= max_coefficients
    and magnitude_at(k, 1) + magnitude_at(k, 2) + magnitude_at(k, 3) + magnitude_at(k, 4) < 1 << 16
}

fn magnitude_at(k: [Coefficient], at: Size) -> u32 {
  if at < k.size { k[at].abs() } else { 0 }
}

pub fn table_sin_cos(angle: Angle, coefficients: Coefficients) -> SinCos {
  claim porting.is_polynomial_result(result, coefficients, angle)
  claim never allocates
  claim never frees
  claim never panics
  claim terminates

  sin_cos_from(angle, offset => table_sine(offset, coefficients))
}

// Evaluates a table by Horner's rule, for any mix of signs. It's unrolled, as `minimax_sine` is, so
// that their times are closer.
inline fn table_sine(x: Offset, k: Coefficients) -> Q15 {
  claim result == porting.sine(k, x)

  square = square_of(x)
  sum = match k.size {
    1 => k[0]
    2 => step(k[0], square, k[1])
    3 => step(k[0], square, step(k[1], square, k[2]))
    4 => step(k[0], square, step(k[1], square, step(k[2], square, k[3])))
    else => step(k[0], square, step(k[1], square, step(k[2], square, step(k[3], square, k[4]))))
  }

  prove sum == porting.sum_from(0, k, square) by { unfold porting.sum_from(0, k, square) 6 }

  fixed.saturate(if sum < 0 { -final_product(u32(-sum), x) } else { final_product(u32(sum), x) })
}

// One step of Horner's rule. A product can need all 32 bits, so it's made of magnitudes. The square
// is at most 1, so the sum grows by at most the coefficient.
inline fn step(coefficient: Coefficient, square: u32, sum: i32) -> i32 {
  proved require square <= 1 << 16, sum.abs() < 1 << 16
  claim result.abs() <= coefficient.abs() + sum.abs()

  if sum < 0 {
    coefficient - i32(multiply(square, u32(-sum)))
  } else {
    coefficient + i32(multiply(square, u32(sum)))
  }
}

// ---- The minimax polynomials ----

pub table Minimax | degree: Int {
  cubic           | 3
  quintic         | 5
  septic          | 7
}

// The coefficients of x, x^3, x^5 and x^7, in Q16. The Remez algorithm chose them to make the worst
// absolute error against sin(x * pi / 2) as small as it can be, for x from 0 to 1. Their signs
// alternate, and are left out so that a product can use all 32 bits.
const cubic: [u32; 2] = [101_454, 36_212]
const quintic: [u32; 3] = [102_912, 42_082, 4709]
const septic: [u32; 4] = [102_943, 42_329, 5206, 284]

// The same coefficients, with their signs.
pub fn Minimax.coefficients(self) -> Coefficients {
  match self {
    :cubic => [i32(cubic[0]), -i32(cubic[1])]
    :quintic => [i32(quintic[0]), -i32(quintic[1]), i32(quintic[2])]
    :septic => [i32(septic[0]), -i32(septic[1]), i32(septic[2]), -i32(septic[3])]
  }
}

pub fn minimax_sin_cos(angle: Angle, minimax: Minimax) -> SinCos {
  claim result == table_sin_cos(angle, minimax.coefficients())
  claim never allocates
  claim never frees
  claim never panics
  claim terminates

  sin_cos_from(angle, offset => minimax_sine(offset, minimax))
}

// Horner's rule with the signs written in. `table_sine` is slower, since it finds them as it runs.
inline fn minimax_sine(x: Offset, minimax: Minimax) -> Q15 {
  claim result == table_sine(x, minimax.coefficients())

  square = square_of(x)
  sum = match minimax {
    :cubic => cubic[0] - multiply(square, cubic[1])
    :quintic => quintic[0] - multiply(square, quintic[1] - multiply(square, quintic[2]))
    :septic => {
      inner = septic[2] - multiply(square, septic[3])
      septic[0] - multiply(square, septic[1] - multiply(square, inner))
    }
  }

  fixed.saturate(final_product(sum, x))
}

// ---- The steps that both kernels take ----

// Gives any angle's sine and cosine, from a sine that covers just the first quadrant.
inline fn sin_cos_from(angle: Angle, sine: fn(Offset) -> Q15) -> SinCos {
  offset = fixed.offset_in_quadrant(angle)
  first = SinCos { sin: sine(offset), cos: sine(quarter_turn - offset) }
  fixed.rotate_to_quadrant(angle, first)
}

// An offset is x in Q14. Its square is in Q16, since Q15 would add a unit to the worst error.
inline fn square_of(x: Offset) -> u32 { (u32(x) * u32(x)) >> 12 }

// Multiplies in Q16, and rounds down.
inline fn multiply(a: u32, b: u32) -> u32 { (a * b) >> 16 }

// Multiplies a sum in Q16 by x, and rounds to the nearest in Q15.
inline fn final_product(sum: u32, x: Offset) -> i32 { i32((sum * u32(x) + (1 << 14)) >> 15) }
