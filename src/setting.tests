test built_in_named {
  "cordic1"  => :cordic(1)
  "cordic16" => :cordic(16)
  "poly3"    => :minimax(:cubic)
  "poly5"    => :minimax(:quintic)
  "poly7"    => :minimax(:septic)
  "cordic0"  => none
  "cordic17" => none
  "cordic"   => none
  "poly4"    => none
  ""         => none
}

type BuiltIn = Setting where it is not :table(_, _)

test "every built-in setting is listed, and reads back from its name" (setting: BuiltIn) {
  expect built_in().count(listed => listed == setting) == 1
  expect built_in_named("{setting}") == setting
}

const fixed_source: Str = embed "fixed.stet"
const porting_source: Str = embed "porting.stet"
const cordic_source: Str = embed "cordic.stet"
const polynomial_source: Str = embed "polynomial.stet"
const scaling_source: Str = embed "scaling.stet"

// No claim can say this. An integer only becomes a float where a float's type is named.
test "the kernels and the gain use no floats, and no module that could" {
  source = each(fixed_source, porting_source, cordic_source, polynomial_source, scaling_source)
  expect not source.contains("F32") and not source.contains("F64")
  expect source.lines().all(line => {
    not line.starts_with("import ")
      or line.starts_with("import ./fixed ")
      or line == "import ./porting"
  })
}
