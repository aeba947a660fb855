// Each setting's stated bound on its error, the check against it, and how much a gain can add.
import ./accuracy { Measurement, measure_setting, stays_within, true_cos, true_sin }
import ./fixed { Angle }
import ./porting
import ./scaling { Gain }
import ./setting { Setting }

// A table's bound is measured at each call, which takes a few milliseconds, so a command pays only
// for the bounds that it uses.
pub fn stated_bound(chosen: Setting) -> Int {
  claim is_tight_bound(chosen, result) by {
    // The compiler has worked this list out, and no built-in setting is missing from it.
    prove chosen is :table(_, _) or confirmed.settings.has(chosen)
  }

  find_bound(chosen, () => measure_setting(chosen))
}

// Whether the setting stays within this bound, and some angle's error reaches it.
spec fn is_tight_bound(chosen: Setting, bound: Int) -> Bool {
  stays_within(chosen, bound) and not stays_within(chosen, bound - 1)
}

// A table has no listed bound, so it gets its worst error.
fn find_bound(chosen: Setting, measurement: fn() -> Measurement) -> Int {
  listed_bound(chosen) else measurement().worst_error()
}

fn listed_bound(chosen: Setting) -> Int? {
  match chosen {
    :cordic(iterations) => cordic_bounds[iterations - 1]
    :minimax(:cubic) => 148
    :minimax(:quintic) => 3
    :minimax(:septic) => 1
    :table(_, _) => none
  }
}

const cordic_bounds = [
  23_170, 12_808, 7846, 4070, 2025, 1022, 511, 255, 128, 64, 32, 16, 8, 4, 2, 1,
]

pub data Check { setting: Setting, measurement: Measurement }

pub fn check(chosen: Setting) -> Check {
  claim result.setting == chosen
  claim result.measurement.describes(65_536, angle => chosen.sin_cos(angle))
  claim result.bound() == stated_bound(chosen)
  claim result.has_passed() == stays_within(chosen, stated_bound(chosen))

  Check { setting: chosen, measurement: measure_setting(chosen) }
}

// The setting's stated bound, without measuring it again.
pub fn Check.bound(self) -> Int { find_bound(@setting, () => @measurement) }

pub fn Check.has_passed(self) -> Bool { @measurement.is_within(@bound()) }

// The prover can't work out a sine, so the compiler measures every built-in setting for it. The
// prover sees a constant's value, but not the code that made it, and this type links the two.
type Confirmed { settings: List<Setting> }
  claim every chosen in @settings {
    listed_bound(chosen) is some(bound) and is_tight_bound(chosen, bound)
  }

// This takes a few seconds, which stet may remark on in a proof, a check or a build.
const confirmed = confirm_listed_bounds()

fn confirm_listed_bounds() -> Confirmed {
  Confirmed { settings: setting.built_in().filter(has_right_listed_bound) }
}

fn has_right_listed_bound(chosen: Setting) -> Bool {
  claim if result {
    listed_bound(chosen) is some(bound) and is_tight_bound(chosen, bound)
  }

  listed_bound(chosen) == measure_setting(chosen).worst_error()
}

// How much a gain can add to a setting's bound.
pub proof fn bound_holds_at_any_gain(chosen: Setting, angle: Angle, gain: Gain) {
  spec value = scaling.apply(chosen.sin_cos(angle), gain)
  claim if stated_bound(chosen) returns bound {
    is_within_at_gain(value.sin, true_sin(angle), gain, bound)
      and is_within_at_gain(value.cos, true_cos(angle), gain, bound)
  }

  if stated_bound(chosen) returns bound {
    gain_adds_little(chosen.sin_cos(angle).sin, true_sin(angle), gain, bound)
    gain_adds_little(chosen.sin_cos(angle).cos, true_cos(angle), gain, bound)
  }
}

// Whether `value` is close enough to the true value times the gain, rounded and then saturated.
// The true value is up to a half from the reference, so this allows for every such value, and for
// rounding a half either way.
spec fn is_within_at_gain(value: Int, reference: Int, gain: Int, bound: Int) -> Bool {
  limit = if gain <= 32_768 { bound + 1 } else { 2 * bound + 1 }
  lowest = (2 * reference - 1) * gain - 32_768
  highest = (2 * reference + 1) * gain + 32_768
  every rounded: Int {
    if lowest <= rounded * 65_536 <= highest {
      (value - rounded.clamp(-32_767, 32_767)).abs() <= limit
    }
  }
}

proof fn gain_adds_little(value: Int, reference: Int, gain: Gain, bound: Int) {
  require -bound <= value - reference <= bound

  claim is_within_at_gain(porting.with_gain(value, gain), reference, gain, bound)
}
