// The error bound that's stated for each setting, and the measurement that checks it.
// Errors are in units in the last place (ULP) of Q1.15.
import math { tau }
import ./fixed { Angle, SinCos }
import ./setting { Setting }

// Each bound is tight: some angle's error reaches it.
pub fn stated_bound(chosen: Setting) -> Int {
  match chosen {
    :cordic(iterations) => cordic_bounds[iterations - 1]
    :polynomial(:cubic) => 148
    :polynomial(:quintic) => 3
    :polynomial(:septic) => 1
  }
}

const cordic_bounds = [
  23_170, 12_808, 7846, 4070, 2025, 1022, 511, 255, 128, 64, 32, 16, 8, 4, 2, 1,
]

// The largest error, and the first angle that has it.
pub data Worst { error: Int = 0, angle: Angle = 0 }

pub data Measurement { sin: Worst = Worst {}, cos: Worst = Worst {} }

fn Measurement.is_within(self, bound: Int) -> Bool { @sin.error <= bound and @cos.error <= bound }

pub data Check { setting: Setting, measurement: Measurement }

pub fn check(chosen: Setting) -> Check {
  Check { setting: chosen, measurement: measure(angle => chosen.sin_cos(angle)) }
}

pub fn Check.has_passed(self) -> Bool { @measurement.is_within(stated_bound(@setting)) }

// Compares a kernel with the double-precision reference at every angle.
fn measure(kernel: fn(Angle) -> SinCos) -> Measurement {
  var measurement = Measurement {}
  for step in 0..fixed.full_turn {
    angle = u16(step)
    value = kernel(angle)
    radians = F64(angle) * tau / F64(fixed.full_turn)
    measurement.sin.record(angle, (value.sin - rounded(radians.sin())).abs())
    measurement.cos.record(angle, (value.cos - rounded(radians.cos())).abs())
  }

  measurement
}

fn Worst.record(edit self, angle: Angle, error: Int) {
  if error > @error { self = Worst { error, angle } }
}

// This doesn't saturate, so 1.0 is 32768, and a kernel's 32767 counts as an error of one unit.
fn rounded(true_value: F64) -> Int {
  (true_value * 32_768.0).round().to_int(-32_768, 32_768) else panic("a sine is from -1 to 1")
}
