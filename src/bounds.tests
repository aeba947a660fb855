import ./polynomial

test "each setting's worst errors, over every angle, are just its stated bound" {
  chosen = each(setting.built_in())
  measurement = check(chosen).measurement
  expect measurement.sin.error == stated_bound(chosen)
  expect measurement.cos.error == stated_bound(chosen)
}

const readme: Str = embed "../README.md"

test "README.md lists the stated bounds" {
  rows = readme.lines().filter(line => line.starts_with("| `"))
  listed = rows.map(row => row.trim_suffix(" |").cut_last('|').1 else "")
  expect listed.join(",").trim()
    == setting.built_in().map(chosen => "{stated_bound(chosen)}").join(", ")
}

fn table_bound(coefficients: polynomial.Coefficients) -> Int {
  chosen = Setting.table("mine", coefficients)
  checked = check(chosen)
  expect checked.has_passed() and checked.bound() == stated_bound(chosen)
  checked.bound()
}

test table_bound {
  [102_912, -42_082, 4709] => 3  // These are poly5's.
  [102_944, -42_334, 5223] => 104
  [0]                      => 32_768
  [-131_071, -65_535]      => 65_535  // It saturates at the wrong end.
}
