// Turns a kernel's results up or down by a gain, in 32-bit integers.
import ./fixed { Q15, SinCos }
import ./porting

// In 32,768ths, so it's just short of 2 at most.
pub type Gain = u16

pub const full_scale: Gain = 32_768

pub fn apply(value: SinCos, gain: Gain) -> SinCos {
  claim is_scaled(result.sin, value.sin, gain) and is_scaled(result.cos, value.cos, gain)
  claim result.sin == porting.with_gain(value.sin, gain)
  claim result.cos == porting.with_gain(value.cos, gain)
  claim if gain == 32_768 { result == value }
  claim if gain == 0 { result.sin == 0 and result.cos == 0 }
  claim -32_767 <= result.sin <= 32_767 and -32_767 <= result.cos <= 32_767
  claim never allocates
  claim never frees
  claim never panics
  claim terminates

  SinCos { sin: scaled(value.sin, gain), cos: scaled(value.cos, gain) }
}

// It rounds the magnitude, so that halves go away from zero, and opposite values stay opposite.
fn scaled(value: Q15, gain: Gain) -> Q15 {
  magnitude = (i32(value.abs()) * i32(gain) + (1 << 14)) >> 15
  fixed.saturate(if value < 0 { -magnitude } else { magnitude })
}

// Whether `rounded` is the nearest whole number to value * gain / 32768, with halves away from
// zero, or else the end of the range that the product is past.
spec fn is_scaled(rounded: Int, value: Int, gain: Int) -> Bool {
  product = value * gain
  excess = rounded * 32_768 - product
  if product.abs() > 32_767 * 32_768 { return rounded == product.sign() * 32_767 }
  if product >= 0 { -16_384 < excess <= 16_384 } else { -16_384 <= excess < 16_384 }
}

pub proof fn more_gain_is_never_closer_to_zero(value: SinCos, lower: Gain, higher: Gain) {
  require lower <= higher

  claim apply(value, lower).sin.abs() <= apply(value, higher).sin.abs()
  claim apply(value, lower).cos.abs() <= apply(value, higher).cos.abs()
}
