// Measures a setting's errors, in units in the last place (ULP) of Q1.15.
import math { tau }
import ./fixed { Angle, SinCos }
import ./setting { Setting }

// What a bound promises: at every angle, neither result is further than that from the reference.
pub spec fn stays_within(chosen: Setting, bound: Int) -> Bool {
  every angle: Angle {
    -bound <= chosen.sin_cos(angle).sin - true_sin(angle) <= bound
      and -bound <= chosen.sin_cos(angle).cos - true_cos(angle) <= bound
  }
}

// The largest error, and the first angle that has it.
pub data Worst { error: Int = 0, angle: Angle = 0 }

pub data Measurement { sin: Worst = Worst {}, cos: Worst = Worst {} }

// Whether this is right for the angles below `end`.
spec fn Worst.describes(self, end: Int, error_at: fn(Angle) -> Int) -> Bool {
  if end == 0 { return self == Worst {} }

  @angle < end
    and @error == error_at(@angle)
    and every angle: Angle {
      if angle < end { error_at(angle) <= @error }
    }
    and every angle: Angle {
      if angle < @angle { error_at(angle) < @error }
    }
}

pub spec fn Measurement.describes(self, end: Int, kernel: fn(Angle) -> SinCos) -> Bool {
  @sin.describes(end, angle => (kernel(angle).sin - true_sin(angle)).abs())
    and @cos.describes(end, angle => (kernel(angle).cos - true_cos(angle)).abs())
}

pub fn Measurement.worst_error(self) -> Int { max(@sin.error, @cos.error) }

pub fn Measurement.is_within(self, bound: Int) -> Bool {
  @sin.error <= bound and @cos.error <= bound
}

pub fn measure_setting(chosen: Setting) -> Measurement {
  claim result.describes(65_536, angle => chosen.sin_cos(angle))

  measure(angle => chosen.sin_cos(angle))
}

// Compares a kernel with the double-precision reference at every angle.
fn measure(kernel: fn(Angle) -> SinCos) -> Measurement {
  claim result.describes(fixed.full_turn, kernel)

  var measurement = Measurement {}
  for step in 0..fixed.full_turn {
    invariant measurement.describes(step, kernel)

    angle = u16(step)
    value = kernel(angle)
    measurement.sin.record(angle, (value.sin - true_sin(angle)).abs())
    measurement.cos.record(angle, (value.cos - true_cos(angle)).abs())
  }

  measurement
}

fn Worst.record(edit self, angle: Angle, error: Int) {
  if error > @error { self = Worst { error, angle } }
}

// The reference. The claims take it as given, so test/errors.sh works the errors out without it.
pub fn true_sin(angle: Angle) -> Int { rounded(radians(angle).sin()) }
pub fn true_cos(angle: Angle) -> Int { rounded(radians(angle).cos()) }

fn radians(angle: Angle) -> F64 { F64(angle) * tau / F64(fixed.full_turn) }

// This doesn't saturate, so 1.0 is 32768, and a kernel's 32767 counts as an error of one unit.
fn rounded(true_value: F64) -> Int {
  (true_value * 32_768.0).round().to_int(-32_768, 32_768) else panic("a sine is from -1 to 1")
}
