// Turns a kernel's results up or down by a gain, in 32-bit integers.
import ./fixed { Q15, SinCos }

// In 32,768ths, so it's just short of 2 at most.
pub type Gain = u16

pub const full_scale: Gain = 32_768

pub fn apply(value: SinCos, gain: Gain) -> SinCos {
  SinCos { sin: scaled(value.sin, gain), cos: scaled(value.cos, gain) }
}

// It rounds the magnitude, so that halves go away from zero, and opposite values stay opposite.
fn scaled(value: Q15, gain: Gain) -> Q15 {
  magnitude = (i32(value.abs()) * i32(gain) + (1 << 14)) >> 15
  fixed.saturate(if value < 0 { -magnitude } else { magnitude })
}
