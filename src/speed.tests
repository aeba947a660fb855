test "the timed inputs hold every angle once" {
  angles = shuffled_angles()
  expect not angles.is_sorted()
  expect angles.sorted() == List.filled_by(65_536, step => u16(step))
}

test "a call's time is the median of its rounds" {
  case = timing.Case { name: "poly7", samples_ns: [90.0, 2.0, 2.5] }
  expect median_picoseconds(case) == 2500
}
