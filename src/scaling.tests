test "the sine and the cosine are each scaled" {
  expect apply(SinCos { sin: 16_383, cos: -28_379 }, 9830) == SinCos { sin: 4915, cos: -8513 }
}

test "a product is rounded to the nearest, with halves away from zero" {
  sign = each(i16(1), i16(-1))
  expect scaled(sign, 16_383) == 0
  expect scaled(sign, 16_384) == sign
  expect scaled(sign * 5, 16_384) == sign * 3
  expect scaled(sign, 49_151) == sign
  expect scaled(sign, 49_152) == sign * 2
}

test "a product past either end saturates, and doesn't wrap" {
  sign = each(i16(1), i16(-1))
  expect scaled(sign * 16_383, 65_535) == sign * 32_766
  expect scaled(sign * 16_384, 65_535) == sign * 32_767  // This is 32767.5 before it's rounded.
  expect scaled(sign * 32_767, each(32_769, 65_535)) == sign * 32_767
}

// A double holds the product exactly.
test "it matches the same steps in floats" (value: Q15, gain: Gain) {
  exact = F64(value) * F64(gain) / 32_768.0
  expect F64(scaled(value, gain)) == exact.round().clamp(-32_767.0, 32_767.0)
}
