test saturate {
  0               => 0
  -5              => -5
  32_767          => 32_767
  32_768          => 32_767
  -32_767         => -32_767
  -32_768         => -32_767
  i32.max_value() => 32_767
  i32.min_value() => -32_767
}

test offset_in_quadrant {
  0      => 0
  16_383 => 16_383
  16_384 => 0
  65_535 => 16_383
}

test "each quadrant is a quarter turn further on, from its first angle to its last" {
  first = SinCos { sin: 3, cos: 4 }
  expect rotate_to_quadrant(each(0, 16_383), first) == SinCos { sin: 3, cos: 4 }
  expect rotate_to_quadrant(each(16_384, 32_767), first) == SinCos { sin: 4, cos: -3 }
  expect rotate_to_quadrant(each(32_768, 49_151), first) == SinCos { sin: -3, cos: -4 }
  expect rotate_to_quadrant(each(49_152, 65_535), first) == SinCos { sin: -4, cos: 3 }
}
