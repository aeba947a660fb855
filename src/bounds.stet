// Proves the stated bounds. The prover can't work out a sine, so the compiler runs `check` on every
// built-in setting, and that function's claims say what it means to have passed. The bound of a
// user's table is measured, so `stated_bound` claims the same of those itself.
import ./accuracy { stated_bound, stays_within, true_cos, true_sin }
import ./fixed { Angle }
import ./porting
import ./scaling { Gain }
import ./setting { Setting }

pub proof fn stated_bound_holds(chosen: Setting) {
  require chosen is not :table(_, _)

  claim stays_within(chosen, stated_bound(chosen))

  // The compiler has worked this list out, and no built-in setting is missing from it.
  prove passed.settings.has(chosen)
}

// How much a gain can add to a bound. Every setting stays within its stated one, as `stated_bound`
// claims of a user's table and `stated_bound_holds` of the rest.
pub proof fn bound_holds_at_any_gain(chosen: Setting, bound: Int, angle: Angle, gain: Gain) {
  require stays_within(chosen, bound)

  spec value = scaling.apply(chosen.sin_cos(angle), gain)
  claim is_within_at_gain(value.sin, true_sin(angle), gain, bound)
  claim is_within_at_gain(value.cos, true_cos(angle), gain, bound)

  gain_adds_little(chosen.sin_cos(angle).sin, true_sin(angle), gain, bound)
  gain_adds_little(chosen.sin_cos(angle).cos, true_cos(angle), gain, bound)
}

// Whether `value` is close enough to the true value times the gain, rounded and then saturated.
// The true value is up to a half from the reference, so this allows for every such value, and for
// rounding a half either way.
spec fn is_within_at_gain(value: Int, reference: Int, gain: Int, bound: Int) -> Bool {
  limit = if gain <= 32_768 { bound + 1 } else { 2 * bound + 1 }
  lowest = (2 * reference - 1) * gain - 32_768
  highest = (2 * reference + 1) * gain + 32_768
  every rounded: Int {
    if lowest <= rounded * 65_536 <= highest {
      (value - rounded.clamp(-32_767, 32_767)).abs() <= limit
    }
  }
}

proof fn gain_adds_little(value: Int, reference: Int, gain: Gain, bound: Int) {
  require -bound <= value - reference <= bound

  claim is_within_at_gain(porting.with_gain(value, gain), reference, gain, bound)
}

// The prover sees a constant's value, but not the code that made it. This type links the two.
type Passed { settings: List<Setting> }
  claim every chosen in @settings { stays_within(chosen, stated_bound(chosen)) }

// This takes a few seconds, which stet may remark on in a proof, a check or a build.
const passed = check_every_setting()

fn check_every_setting() -> Passed {
  Passed { settings: setting.built_in().filter(chosen => accuracy.check(chosen).has_passed()) }
}
