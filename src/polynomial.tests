import math { pi }

test "the axes are exact, and their ends saturate" {
  minimax = each(Minimax.quintic, Minimax.septic)
  expect minimax_sin_cos(0, minimax) == SinCos { sin: 0, cos: 32_767 }
  expect minimax_sin_cos(16_384, minimax) == SinCos { sin: 32_767, cos: 0 }
  expect minimax_sin_cos(32_768, minimax) == SinCos { sin: 0, cos: -32_767 }
  expect minimax_sin_cos(49_152, minimax) == SinCos { sin: -32_767, cos: 0 }
}

test "adding half a turn negates the result, at every angle" {
  minimax = each(Minimax.all)
  for angle in 0..fixed.half_turn {
    here = minimax_sin_cos(u16(angle), minimax)
    opposite = minimax_sin_cos(u16(angle + fixed.half_turn), minimax)
    expect opposite == SinCos { sin: -here.sin, cos: -here.cos }
  }
}

// Each minimax polynomial's coefficients before they were rounded.
fn unrounded(minimax: Minimax) -> List<F64> {
  match minimax {
    :cubic => [1.548066186061, -0.552557920939]
    :quintic => [1.570320019156, -0.642113166987, 0.071860854233]
    :septic => [1.570791011076, -0.645892849548, 0.079434344617, -0.004333095293]
  }
}

test "the constants are those coefficients in Q16, without their signs" {
  expect unrounded(:cubic).map(c => (c.abs() * 65_536.0).round()) == cubic.map(c => F64(c))
  expect unrounded(:quintic).map(c => (c.abs() * 65_536.0).round()) == quintic.map(c => F64(c))
  expect unrounded(:septic).map(c => (c.abs() * 65_536.0).round()) == septic.map(c => F64(c))
}

// By Chebyshev's theorem, a polynomial of n terms is the minimax one if its error reaches its worst
// n + 1 times, with alternating signs.
test "those coefficients are minimax" {
  coefficients = unrounded(each(Minimax.all))
  errors = List.filled_by(2001, step => {
    x = F64(step) / 2000.0
    var sum = 0.0
    for i, coefficient in coefficients { sum += coefficient * x.powi(2 * i + 1) }
    sum - (x * pi / 2.0).sin()
  })

  var worst = 0.0
  for error in errors { worst = max(worst, error.abs()) }
  var peak_signs = errors.filter(error => error.abs() > 0.999 * worst).map(error => error > 0.0)
  peak_signs.dedup()
  expect peak_signs.size == coefficients.size + 1
}

test "a table that copies a minimax polynomial gives its results, at every angle" {
  minimax = each(Minimax.all)
  coefficients = minimax.coefficients()
  for angle in 0..fixed.full_turn {
    expect table_sin_cos(u16(angle), coefficients) == minimax_sin_cos(u16(angle), minimax)
  }
}

// README.md's steps for a port, in 64-bit integers, where no product comes near overflowing.
fn model_sine(angle: Int, coefficients: [Coefficient]) -> Int {
  if angle >= 32_768 { return -model_sine(angle - 32_768, coefficients) }
  if angle > 16_384 { return model_sine(32_768 - angle, coefficients) }

  square = angle * angle / 4096
  var sum = 0
  for _, coefficient in reverse coefficients { sum = coefficient + square * sum / 65_536 }
  rounded = sum.mul_div(angle, 32_768, :half_up) else panic("it fits")
  rounded.clamp(-32_767, 32_767)
}

fn expect_model(angle: Angle, coefficients: Coefficients) {
  value = table_sin_cos(angle, coefficients)
  expect value.sin == model_sine(Int(angle), coefficients)
  expect value.cos == model_sine(Int(angle) + 16_384, coefficients)
}

test "any table follows the steps for a port" (angle: Angle, coefficients: Coefficients) {
  expect_model(angle, coefficients)
}

const extreme_tables: List<Coefficients> = [
  [0],
  [131_071],
  [131_071, 65_535],  // This makes the largest products.
  [-131_071, -65_535],
  [-131_071, 0, 0, 0, 65_535],
  [131_071, 16_384, 16_384, 16_384, 16_383],
  [-20_000, 30_000, -20_000, -5000, 10_535],  // The sums change sign along the way.
]

test "tables at the limits follow the steps for a port, throughout a quadrant" {
  coefficients = each(extreme_tables)
  for angle in 0..=fixed.quarter_turn { expect_model(u16(angle), coefficients) }
}
