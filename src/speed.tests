test "the batches hold every angle once" {
  angles = shuffled_batches().flat_map(batch => copy batch[..])
  expect not angles.is_sorted()
  expect angles.sorted() == List.filled_by(65_536, step => u16(step))
}

test "a call's time is its share of the median batch" {
  case = timing.Case { name: "poly7", samples_ns: [9000.0, 512.0, 640.0] }
  expect picoseconds_per_call(case) == 2500
}
