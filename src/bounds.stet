// Proves the stated bounds. The prover can't work out a sine, so the compiler runs `check` on every
// built-in setting, and that function's claims say what it means to have passed. The bound of a
// user's table is measured, so `stated_bound` claims the same of those itself.
import ./accuracy { stated_bound, stays_within }
import ./setting { Setting }

pub proof fn stated_bound_holds(chosen: Setting) {
  require chosen is not :custom(_, _)

  claim stays_within(chosen, stated_bound(chosen))

  // The compiler has worked this list out, and no built-in setting is missing from it.
  prove passed.settings.has(chosen)
}

// The prover sees a constant's value, but not the code that made it. This type links the two.
type Passed { settings: List<Setting> }
  claim every chosen in @settings { stays_within(chosen, stated_bound(chosen)) }

// This takes a few seconds, which stet may remark on in a proof, a check or a build.
const passed = check_every_setting()

fn check_every_setting() -> Passed {
  Passed { settings: setting.built_in().filter(chosen => accuracy.check(chosen).has_passed()) }
}
