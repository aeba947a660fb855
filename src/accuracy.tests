import ./polynomial

fn reference(angle: Angle) -> (Int, Int) { (true_sin(angle), true_cos(angle)) }

test reference {
  0      => (0, 32_768)
  1      => (3, 32_768)  // A step is pi units.
  8192   => (23_170, 23_170)
  16_384 => (32_768, 0)
  32_768 => (0, -32_768)
  49_152 => (-32_768, 0)
  65_535 => (-3, 32_768)
}

test rounded {
  0.0                => 0
  1.0                => 32_768
  -1.0               => -32_768
  100.49 / 32_768.0  => 100
  100.51 / 32_768.0  => 101
  -100.51 / 32_768.0 => -101
}

test "an error at a single angle is found, even at the first or the last" {
  measurement = measure(angle => {
    var value = polynomial.minimax_sin_cos(angle, :septic)
    if angle == 65_535 { value.sin = -10 }  // It should be -3.
    if angle == 0 { value.cos = -32_767 }
    value
  })

  expect measurement.sin == Worst { error: 7, angle: 65_535 }
  expect measurement.cos == Worst { error: 65_535, angle: 0 }
}

test "the sine and the cosine both have to be within the bound" {
  low = Worst { error: 2 }
  high = Worst { error: 3 }
  measurement = each(Measurement { sin: low, cos: high }, Measurement { sin: high, cos: low })
  expect measurement.is_within(3) and not measurement.is_within(2)
}
