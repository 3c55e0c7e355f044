fn passes(given: Tolerance, kind: Kind, was: F64, now: F64) -> Bool {
  (some(a), some(b)) = (kind.nearest(was), kind.nearest(now)) else panic("both fit")
  given.for_kind(kind).passes(a, b, kind.errors(a, b))
}

test "any one bound is enough, and a pair exactly on it passes" {
  expect passes(Tolerance { absolute: 0.5 }, :float64, 4.0, 4.5)
  expect not passes(Tolerance { absolute: 0.5 }, :float64, 4.0, 4.500001)
  expect passes(Tolerance { relative: 0.25 }, :float64, 4.0, 5.0)
  expect not passes(Tolerance { relative: 0.25 }, :float64, 3.0, 4.0)
  expect passes(Tolerance { ulps: 2 }, :float32, 16_777_216.0, 16_777_220.0)
  expect not passes(Tolerance { ulps: 2 }, :float32, 16_777_216.0, 16_777_222.0)
}

test "ulps don't excuse an integer" {
  expect not passes(Tolerance { ulps: 4 }, :int64, 7.0, 8.0)
  expect passes(Tolerance { absolute: 1.0 }, :int64, 7.0, 8.0)
}

test "the widest tolerance passes no change to or from an invalid value" {
  widest = Tolerance {
    absolute: F64.max_value(),
    relative: F64.max_value(),
    ulps: u64.max_value(),
    missing: 1e20,
  }

  kind = each(Kind.float32, Kind.float64)
  values = [3.4e38, F64.nan(), F64.infinity(), -F64.infinity(), 1e20]
  for i, was in values {
    for j, now in values { expect passes(widest, kind, was, now) == (i == j) }
  }
}

fn raised_for(error: F64) -> F64 { Tolerance {}.covering(error).absolute }

test "abs is raised to the smallest power of ten that covers an error" {
  expect raised_for(5e-324) == 1e-323
  expect raised_for(4e-15) == 1e-14
  expect raised_for(1e-14) == 1e-14
  expect raised_for(1.0000000000000002e-14) == 1e-13
  expect raised_for(1.0) == 1.0
  expect raised_for(1e23) == 1e23
  expect raised_for(F64.max_value() * 1e-5) == 1e304
}
