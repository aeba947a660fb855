import math { tau }

test "each step's angle is the arctangent of a power of two" {
  for i, step in step_angles {
    expect F64(step) == (F64(0.5).powi(i).atan() / tau * F64(1 << 32)).round()
  }
}

test "each starting length undoes the stretching of that many iterations" {
  var stretch = 1.0
  for i, length in start_lengths {
    stretch *= (1.0 + F64(0.25).powi(i)).sqrt()
    expect F64(length) == (F64(1 << 29) / stretch).round()
  }
}

// One iteration turns to 45 degrees. A second turns to (1, 3) or (3, 1), over the root of 10.
test "the first iterations, worked by hand" {
  expect plain_sin_cos(each(0, 16_383), 1) == SinCos { sin: 23_170, cos: 23_170 }
  expect plain_sin_cos(8191, 2) == SinCos { sin: 10_362, cos: 31_086 }
  expect plain_sin_cos(8192, 2) == SinCos { sin: 31_086, cos: 10_362 }
  expect plain_sin_cos(16_384 + 8192, 2) == SinCos { sin: 10_362, cos: -31_086 }
}

test "the ends saturate" {
  expect plain_sin_cos(0, max_iterations).cos == 32_767
  expect plain_sin_cos(16_384, max_iterations).sin == 32_767
  expect plain_sin_cos(32_768, max_iterations).cos == -32_767
  expect plain_sin_cos(49_152, max_iterations).sin == -32_767
}

test "the unrolled kernel matches the plain loop at every angle" {
  iterations = each(1..=max_iterations)
  for angle in 0..fixed.full_turn {
    expect sin_cos(u16(angle), iterations) == plain_sin_cos(u16(angle), iterations)
  }
}
