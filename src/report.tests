import ./accuracy { Worst }

test "a setting that's over its bound is marked" {
  measurement = Measurement { sin: Worst { error: 2, angle: 7 }, cos: Worst { error: 3, angle: 9 } }
  checks = [
    Check { setting: :polynomial(:quintic), measurement },
    Check { setting: :cordic(15), measurement },
  ]

  expect checks_table(checks) == """
    setting   bound  sin error  at  cos error  at  result
    poly5         3          2   7          3   9  ok
    cordic15      2          2   7          3   9  OVER BOUND

    """
}
