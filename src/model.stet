// The plain version of the comparison, for claims. It's written from the README, takes one pair at
// a time, and shares types with the program but no code. Values are given by their bits.
import ./numbers { Kind }
import ./scan { Rescale }
import ./tolerance { Tolerance }

// The value with this index, in little-endian bytes.
pub spec fn bits_at(kind: Kind, bytes: [u8], at: Int) -> u64 {
  if at < 0 or at >= bytes.size / kind.width { return 0 }
  if kind is :float32 { u64(bytes.load_le32(4 * at)) } else { bytes.load_le64(8 * at) }
}

pub spec fn value_of(kind: Kind, bits: u64) -> F64 {
  match kind {
    :float32 => F64(F32.from_bits(u32.wrap(bits)))
    :float64 => F64.from_bits(bits)
    :int64 => F64(Int.wrap(bits))
    :uint64 => F64(bits)
  }
}

// Whether it's neither NaN, infinite nor missing. A float32 file holds its marker rounded.
pub spec fn is_number(kind: Kind, bits: u64, missing: F64) -> Bool {
  if kind is :float32 {
    single = F32.from_bits(u32.wrap(bits))
    return single.is_finite() and single != F32(missing)
  }

  value_of(kind, bits).is_finite() and value_of(kind, bits) != missing
}

// How many representable values it is above zero, or below if that's negative.
pub spec fn place_of(kind: Kind, bits: u64) -> Int {
  match kind {
    :float32 => if u32.wrap(bits) < 1 << 31 {
      Int(u32.wrap(bits))
    } else {
      (1 << 31) - Int(u32.wrap(bits))
    }
    :float64 => if bits < 1 << 63 { Int(bits) } else { (1 << 63) - Int(bits) }
    :int64 => Int.wrap(bits)
    :uint64 => Int(bits)
  }
}

pub spec fn steps_between(kind: Kind, was: u64, now: u64) -> u64 {
  u64((place_of(kind, was) - place_of(kind, now)).abs())
}

pub spec fn is_unchanged(kind: Kind, was: u64, now: u64) -> Bool {
  steps_between(kind, was, now) == 0
    or (value_of(kind, was).is_nan() and value_of(kind, now).is_nan())
}

// Whether two numbers meet one of the bounds.
pub spec fn is_near(kind: Kind, was: u64, now: u64, tolerance: Tolerance) -> Bool {
  (a, b, steps) = (value_of(kind, was), value_of(kind, now), steps_between(kind, was, now))
  absolute = if kind.is_float { (b - a).abs() } else { F64(steps) }
  overflows = kind is :float64 and absolute > F64.max_value()
  relative = if overflows { b.abs() / a.abs() + 1.0 } else { absolute / a.abs() }
  absolute <= tolerance.absolute
    or relative <= tolerance.relative
    or (kind.is_float and steps <= tolerance.steps)
}

pub spec fn are_numbers(kind: Kind, was: u64, now: u64, missing: F64) -> Bool {
  is_number(kind, was, missing) and is_number(kind, now, missing)
}

pub spec fn is_mismatch(kind: Kind, was: u64, now: u64, tolerance: Tolerance) -> Bool {
  opaque

  not is_unchanged(kind, was, now)
    and not (are_numbers(kind, was, now, tolerance.missing) and is_near(kind, was, now, tolerance))
}

pub spec fn became_invalid(kind: Kind, was: u64, now: u64, missing: F64) -> Bool {
  is_number(kind, was, missing) and not is_number(kind, now, missing)
}

// The old value times the factor, plus the offset, rounded to its kind. None if no integer is that.
pub spec fn rescaled(kind: Kind, bits: u64, rescale: Rescale) -> u64? {
  exact = value_of(kind, bits) * rescale.factor + rescale.offset
  half_range = 9_223_372_036_854_775_808.0
  match kind {
    :float32 => u64(F32(exact).bits())
    :float64 => exact.bits()
    :int64 => u64.wrap(try exact.round_half_even().to_int())
    :uint64 if exact < half_range => u64(try exact.round_half_even().to_int(low: 0))
    :uint64 => u64(try (exact - half_range).to_int(low: 0)) | (1 << 63)
  }
}

// Whether a pair is a mismatch once it's rescaled, which only a pair of numbers can be.
pub spec fn is_mismatch_after(
  kind: Kind,
  was: u64,
  now: u64,
  tolerance: Tolerance,
  rescale: Rescale?,
) -> Bool {
  if rescale is some(line) and are_numbers(kind, was, now, tolerance.missing) {
    predicted = rescaled(kind, was, line) else return true
    return is_mismatch(kind, predicted, now, tolerance)
  }

  is_mismatch(kind, was, now, tolerance)
}

// Old and new values side by side, in little-endian bytes, with the rescaling to apply, if any.
pub data Pairs { kind: Kind, was: [u8], now: [u8], tolerance: Tolerance, rescale: Rescale? = none }

pub spec fn Pairs.size(self) -> Int { @was.size / @kind.width }

pub spec fn Pairs.was_at(self, at: Int) -> u64 { bits_at(@kind, @was, at) }

pub spec fn Pairs.now_at(self, at: Int) -> u64 { bits_at(@kind, @now, at) }

pub spec fn Pairs.is_mismatch(self, at: Int) -> Bool {
  0 <= at < @size() and is_mismatch_after(@kind, @was_at(at), @now_at(at), @tolerance, @rescale)
}

pub spec fn Pairs.became_invalid(self, at: Int) -> Bool {
  0 <= at < @size() and became_invalid(@kind, @was_at(at), @now_at(at), @tolerance.missing)
}

// A number that became NaN, infinite or missing is a mismatch, whatever the bounds are.
pub proof fn invalid_is_never_passed(kind: Kind, was: u64, now: u64, tolerance: Tolerance) {
  claim if became_invalid(kind, was, now, tolerance.missing) {
    is_mismatch(kind, was, now, tolerance)
  }

  unfold is_mismatch(kind, was, now, tolerance)
  cases kind
}

// A value that kept its bits is neither.
pub proof fn same_bits_pass(kind: Kind, bits: u64, tolerance: Tolerance) {
  claim not is_mismatch(kind, bits, bits, tolerance)
}
