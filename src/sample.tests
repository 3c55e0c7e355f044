import sim

test "the median is the middle of the sorted values" (size: u8) {
  values = List.filled_by(size % 40, _ => if Sim.below(2) == 0 {
    F64(Sim.below(9) - 4)
  } else {
    sim.one_of([0.0, -0.0, 5e-324, F64.max_value(), F64.nan(), F64.infinity(), -F64.infinity()])
  })

  sorted = values.filter(value => not value.is_nan()).sorted_by(value => value)
  expect median(values)?.bits() == sorted.get(sorted.size / 2)?.bits()
}
