import math { pi }

test "the axes are exact, and their ends saturate" {
  table = each(Table.quintic, Table.septic)
  expect sin_cos(0, table) == SinCos { sin: 0, cos: 32_767 }
  expect sin_cos(16_384, table) == SinCos { sin: 32_767, cos: 0 }
  expect sin_cos(32_768, table) == SinCos { sin: 0, cos: -32_767 }
  expect sin_cos(49_152, table) == SinCos { sin: -32_767, cos: 0 }
}

test "adding half a turn negates the result, at every angle" {
  table = each(Table.all)
  for angle in 0..fixed.half_turn {
    here = sin_cos(u16(angle), table)
    opposite = sin_cos(u16(angle + fixed.half_turn), table)
    expect opposite == SinCos { sin: -here.sin, cos: -here.cos }
  }
}

// Each table's coefficients before they were rounded.
fn unrounded(table: Table) -> List<F64> {
  match table {
    :cubic => [1.548066186061, -0.552557920939]
    :quintic => [1.570320019156, -0.642113166987, 0.071860854233]
    :septic => [1.570791011076, -0.645892849548, 0.079434344617, -0.004333095293]
  }
}

test "the tables are those coefficients in Q16, without their signs" {
  expect unrounded(:cubic).map(c => (c.abs() * 65_536.0).round()) == cubic.map(c => F64(c))
  expect unrounded(:quintic).map(c => (c.abs() * 65_536.0).round()) == quintic.map(c => F64(c))
  expect unrounded(:septic).map(c => (c.abs() * 65_536.0).round()) == septic.map(c => F64(c))
}

// By Chebyshev's theorem, a polynomial of n terms is the minimax one if its error reaches its worst
// n + 1 times, with alternating signs.
test "those coefficients are minimax" {
  coefficients = unrounded(each(Table.all))
  errors = List.filled_by(2001, step => {
    x = F64(step) / 2000.0
    var sum = 0.0
    for i, coefficient in coefficients { sum += coefficient * x.powi(2 * i + 1) }
    sum - (x * pi / 2.0).sin()
  })

  var worst = 0.0
  for error in errors { worst = max(worst, error.abs()) }
  var peak_signs = errors.filter(error => error.abs() > 0.999 * worst).map(error => error > 0.0)
  peak_signs.dedup()
  expect peak_signs.size == coefficients.size + 1
}
