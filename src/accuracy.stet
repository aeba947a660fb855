// The error bound that's stated for each setting, and the measurement that checks it.
// Errors are in units in the last place (ULP) of Q1.15.
import math { tau }
import ./fixed { Angle, SinCos }
import ./setting { Setting }

// Each bound is tight: some angle's error reaches it. A table's is measured at each
// call, which takes a few milliseconds, so a command pays only for the bounds that it uses.
pub fn stated_bound(chosen: Setting) -> Int {
  claim if chosen is :table(_, _) {
    stays_within(chosen, result) and not stays_within(chosen, result - 1)
  }

  match chosen {
    :cordic(iterations) => cordic_bounds[iterations - 1]
    :minimax(:cubic) => 148
    :minimax(:quintic) => 3
    :minimax(:septic) => 1
    :table(_, _) => measure_setting(chosen).worst_error()
  }
}

const cordic_bounds = [
  23_170, 12_808, 7846, 4070, 2025, 1022, 511, 255, 128, 64, 32, 16, 8, 4, 2, 1,
]

// What a bound promises: at every angle, neither result is further than that from the reference.
pub spec fn stays_within(chosen: Setting, bound: Int) -> Bool {
  every angle: Angle {
    -bound <= chosen.sin_cos(angle).sin - true_sin(angle) <= bound
      and -bound <= chosen.sin_cos(angle).cos - true_cos(angle) <= bound
  }
}

// The largest error, and the first angle that has it.
pub data Worst { error: Int = 0, angle: Angle = 0 }

pub data Measurement { sin: Worst = Worst {}, cos: Worst = Worst {} }

// Whether this is right for the angles below `end`.
spec fn Worst.describes(self, end: Int, error_at: fn(Angle) -> Int) -> Bool {
  if end == 0 { return self == Worst {} }

  @angle < end
    and @error == error_at(@angle)
    and every angle: Angle {
      if angle < end { error_at(angle) <= @error }
    }
    and every angle: Angle {
      if angle < @angle { error_at(angle) < @error }
    }
}

spec fn Measurement.describes(self, end: Int, kernel: fn(Angle) -> SinCos) -> Bool {
  @sin.describes(end, angle => (kernel(angle).sin - true_sin(angle)).abs())
    and @cos.describes(end, angle => (kernel(angle).cos - true_cos(angle)).abs())
}

fn Measurement.worst_error(self) -> Int { max(@sin.error, @cos.error) }

fn Measurement.is_within(self, bound: Int) -> Bool { @sin.error <= bound and @cos.error <= bound }

pub data Check { setting: Setting, measurement: Measurement }

pub fn check(chosen: Setting) -> Check {
  claim result.setting == chosen
  claim result.measurement.describes(65_536, angle => chosen.sin_cos(angle))
  claim result.bound() == stated_bound(chosen)
  claim result.has_passed() == stays_within(chosen, stated_bound(chosen))

  Check { setting: chosen, measurement: measure_setting(chosen) }
}

// The setting's stated bound, without measuring a table again.
pub fn Check.bound(self) -> Int {
  if @setting is :table(_, _) { @measurement.worst_error() } else { stated_bound(@setting) }
}

pub fn Check.has_passed(self) -> Bool { @measurement.is_within(@bound()) }

fn measure_setting(chosen: Setting) -> Measurement {
  claim result.describes(65_536, angle => chosen.sin_cos(angle))

  measure(angle => chosen.sin_cos(angle))
}

// Compares a kernel with the double-precision reference at every angle.
fn measure(kernel: fn(Angle) -> SinCos) -> Measurement {
  claim result.describes(fixed.full_turn, kernel)

  var measurement = Measurement {}
  for step in 0..fixed.full_turn {
    invariant measurement.describes(step, kernel)

    angle = u16(step)
    value = kernel(angle)
    measurement.sin.record(angle, (value.sin - true_sin(angle)).abs())
    measurement.cos.record(angle, (value.cos - true_cos(angle)).abs())
  }

  measurement
}

fn Worst.record(edit self, angle: Angle, error: Int) {
  if error > @error { self = Worst { error, angle } }
}

// The reference. The claims take it as given, so test/run.sh works the errors out without it.
pub fn true_sin(angle: Angle) -> Int { rounded(radians(angle).sin()) }
pub fn true_cos(angle: Angle) -> Int { rounded(radians(angle).cos()) }

fn radians(angle: Angle) -> F64 { F64(angle) * tau / F64(fixed.full_turn) }

// This doesn't saturate, so 1.0 is 32768, and a kernel's 32767 counts as an error of one unit.
fn rounded(true_value: F64) -> Int {
  (true_value * 32_768.0).round().to_int(-32_768, 32_768) else panic("a sine is from -1 to 1")
}
