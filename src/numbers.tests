fn between(kind: Kind, was: F64, now: F64) -> Errors {
  (some(a), some(b)) = (kind.nearest(was), kind.nearest(now)) else panic("both fit")
  kind.errors(a, b)
}

test "neighbors are one ulp apart" (value: F64) {
  next = value.nextafter(F64.infinity())
  if value.is_finite() and next.is_finite() { expect between(:float64, value, next).ulps == 1 }
}

test "ulps are counted in the array's own format, and across zero" {
  expect between(:float32, 1.0, 2.0).ulps == 1 << 23
  expect between(:float64, 1.0, 2.0).ulps == 1 << 52
  expect between(:float64, -5e-324, 5e-324).ulps == 2
  expect between(:float64, -0.0, 0.0) == Errors {}
}

test "the error is relative to the old value" {
  expect between(:float64, 4.0, 5.0).relative == 0.25
  expect between(:float64, 0.0, 1e-300).relative == F64.infinity()
}

test "a difference that overflows still has a relative error" {
  expect between(:float64, F64.max_value(), F64.min_value())
    == Errors { absolute: F64.infinity(), relative: 2.0, ulps: 0xffdf_ffff_ffff_fffe }
}

test "large integers are told apart" {
  expect Kind.int64.errors(from_int64(1 << 62), from_int64((1 << 62) + 1)).absolute == 1.0
  expect Kind.uint64.errors(from_uint64(0), from_uint64(u64.max_value())).ulps == u64.max_value()
}

test "a value is rounded to an integer kind, unless it doesn't fit" {
  expect Kind.int64.nearest(-2.6) == from_int64(u64.wrap(-3))
  expect Kind.uint64.nearest(1e19) == from_uint64(10_000_000_000_000_000_000)
  expect Kind.int64.nearest(each(1e19, F64.nan())) is none
  expect Kind.uint64.nearest(each(-1.0, 2e19, F64.nan())) is none
}
