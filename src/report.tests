import ./accuracy { Worst }

test "a setting that's over its bound is marked" {
  measurement = Measurement { sin: Worst { error: 2, angle: 7 }, cos: Worst { error: 3, angle: 9 } }
  checks = [
    Check { setting: :minimax(:quintic), measurement },
    Check { setting: :cordic(15), measurement },
  ]

  expect format_checks(checks) == """
    setting   bound  sin error  at  cos error  at  result
    poly5         3          2   7          3   9  ok
    cordic15      2          2   7          3   9  OVER BOUND

    """
}

fn printed(picoseconds: Int) -> Text { nanoseconds(Timed { setting: :cordic(1), picoseconds }) }

test printed {
  0             => "0.00"
  4             => "0.00"
  6             => "0.01"
  1000          => "1.00"
  6944          => "6.94"
  6946          => "6.95"
  9999          => "10.00"
  1_000_000_000 => "1000000.00"
}

test "each row has its own setting's bound and time, in nanoseconds" {
  times = [
    Timed { setting: :cordic(14), picoseconds: 27_950 },
    Timed { setting: :minimax(:cubic), picoseconds: 5680 },
  ]

  expect format_times(times) == """
    setting   bound  ns per call
    cordic14      4        27.95
    poly3       148         5.68

    """
}

test "the recommendation gives the user's budget, and the pick's time in nanoseconds" {
  pick = Timed { setting: :minimax(:quintic), picoseconds: 6940 }
  expect recommendation(pick, 4) == "cheapest within 4 ULP: poly5, at 6.94 ns per call"
}
