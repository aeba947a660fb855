import ./polynomial

test "each setting's worst errors, over every angle, are just its stated bound" {
  chosen = each(setting.built_in())
  measurement = check(chosen).measurement
  expect measurement.sin.error == stated_bound(chosen)
  expect measurement.cos.error == stated_bound(chosen)
}

const readme: Str = embed "../README.md"

test "README.md lists the stated bounds" {
  rows = readme.lines().filter(line => line.starts_with("| `"))
  listed = rows.map(row => row.trim_suffix(" |").cut_last('|').1 else "")
  expect listed.join(",").trim()
    == setting.built_in().map(chosen => "{stated_bound(chosen)}").join(", ")
}

fn reference(angle: Angle) -> (Int, Int) { (true_sin(angle), true_cos(angle)) }

test reference {
  0      => (0, 32_768)
  1      => (3, 32_768)  // A step is pi units.
  8192   => (23_170, 23_170)
  16_384 => (32_768, 0)
  32_768 => (0, -32_768)
  49_152 => (-32_768, 0)
  65_535 => (-3, 32_768)
}

test rounded {
  0.0                => 0
  1.0                => 32_768
  -1.0               => -32_768
  100.49 / 32_768.0  => 100
  100.51 / 32_768.0  => 101
  -100.51 / 32_768.0 => -101
}

test "an error at a single angle is found, even at the first or the last" {
  measurement = measure(angle => {
    var value = polynomial.minimax_sin_cos(angle, :septic)
    if angle == 65_535 { value.sin = -10 }  // It should be -3.
    if angle == 0 { value.cos = -32_767 }
    value
  })

  expect measurement.sin == Worst { error: 7, angle: 65_535 }
  expect measurement.cos == Worst { error: 65_535, angle: 0 }
}

test "the sine and the cosine both have to be within the bound" {
  low = Worst { error: 2 }
  high = Worst { error: 3 }
  measurement = each(Measurement { sin: low, cos: high }, Measurement { sin: high, cos: low })
  expect measurement.is_within(3) and not measurement.is_within(2)
}

fn table_bound(coefficients: polynomial.Coefficients) -> Int {
  chosen = Setting.table("mine", coefficients)
  checked = check(chosen)
  expect checked.has_passed() and checked.bound() == stated_bound(chosen)
  checked.bound()
}

test table_bound {
  [102_912, -42_082, 4709] => 3  // These are poly5's.
  [102_944, -42_334, 5223] => 104
  [0]                      => 32_768
  [-131_071, -65_535]      => 65_535  // It saturates at the wrong end.
}
