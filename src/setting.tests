fn named(name: Str) -> Setting? { Setting.read(name) }

test named {
  "cordic1"  => :cordic(1)
  "cordic16" => :cordic(16)
  "poly3"    => :polynomial(:cubic)
  "poly5"    => :polynomial(:quintic)
  "poly7"    => :polynomial(:septic)
  "cordic0"  => none
  "cordic17" => none
  "cordic"   => none
  "poly4"    => none
  ""         => none
}

test "every setting is listed, and reads back from its name" (setting: Setting) {
  expect all().count(listed => listed == setting) == 1
  expect Setting.read("{setting}") == setting
}
