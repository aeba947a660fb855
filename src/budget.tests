import ./setting { Setting }

const times = [
  Timed { setting: :cordic(16), picoseconds: 900 },
  Timed { setting: :minimax(:cubic), picoseconds: 100 },
  Timed { setting: :cordic(14), picoseconds: 300 },
  Timed { setting: :minimax(:quintic), picoseconds: 300 },
]

fn pick(budget: Budget) -> Setting? { cheapest(times, budget)?.setting }

test pick {
  0               => none
  1               => :cordic(16)
  3               => :minimax(:quintic)
  4               => :cordic(14)  // A tie goes to the first.
  147             => :cordic(14)
  148             => :minimax(:cubic)
  Int.max_value() => :minimax(:cubic)
}

test "times that print alike are still told apart" {
  slower = Timed { setting: :cordic(16), picoseconds: 7001 }
  faster = Timed { setting: :minimax(:septic), picoseconds: 7000 }
  expect cheapest([slower, faster], 1) == faster
}

expect cheapest([], 100) is none

test "a table is picked just when its measured error is within the budget" {
  table = Timed { setting: :table("taylor5", [102_944, -42_334, 5223]), picoseconds: 100 }
  slower = Timed { setting: :cordic(16), picoseconds: 900 }
  expect cheapest([slower, table], 104) == table
  expect cheapest([slower, table], 103) == slower
}
