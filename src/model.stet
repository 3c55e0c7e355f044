// The plain version of the comparison, for claims. It's written from the README, takes one pair at
// a time, and shares types with the program but no code. Values are given by their bits.
import ./grid { Grid }
import ./npy { Element }
import ./numbers { Kind }
import ./rescale { Offset, Rescale }
import ./tolerance { Tolerance }

// The value with this index, in little-endian bytes.
pub spec fn bits_at(kind: Kind, bytes: [u8], at: Int) -> u64 {
  if at < 0 or at >= bytes.size / kind.width { return 0 }
  if kind is :float32 { u64(bytes.load_le32(4 * at)) } else { bytes.load_le64(8 * at) }
}

// The bytes of the value with this index.
pub spec fn bytes_at(bytes: [u8], width: Int, at: Int) -> [u8] {
  if width < 0 or at < 0 or (at + 1) * width > bytes.size { return [] }
  bytes[at * width..(at + 1) * width]
}

// The value with this index in a file's bytes, as `kind` holds it.
pub spec fn stored_at(element: Element, kind: Kind, missing: F64, bytes: [u8], at: Int) -> u64 {
  bits_as(kind, element, missing, unsigned(element, bytes_at(bytes, element.width, at)))
}

pub spec fn unsigned(element: Element, bytes: [u8]) -> Int {
  if element.is_big_endian { big_endian(bytes) } else { little_endian(bytes) }
}

// Whether a float64 is the marker as a float32 would hold it, where that's another number. A zero
// is never taken for a tiny marker.
pub spec fn is_rounded_marker(value: F64, missing: F64) -> Bool {
  value.is_finite() and value == F64(F32(missing)) and value != missing and value != 0.0
}

// A float32 file holds its marker rounded. One that only rounds to 0 marks nothing there.
spec fn is_single_marker(single: F32, missing: F64) -> Bool {
  single == F32(missing) and (single != F32(0) or missing == 0.0)
}

// A value stays as it is, except that among float64s a rounded marker becomes the marker again.
pub spec fn bits_as(kind: Kind, element: Element, missing: F64, stored: Int) -> u64 {
  if not (0 <= stored < 1 << 64) { return 0 }
  if element.width == kind.width {
    is_marker = kind is :float64 and is_rounded_marker(F64.from_bits(u64(stored)), missing)
    return if is_marker { missing.bits() } else { u64(stored) }
  }

  match (element.class, element.width) {
    (:float, _) => {
      single = F32.from_bits(u32.wrap(u64(stored)))
      if single.is_finite() and is_single_marker(single, missing) {
        missing.bits()
      } else {
        F64(single).bits()
      }
    }
    (:signed, 1) => u64.wrap(i8.wrap(u64(stored)))
    (:signed, 2) => u64.wrap(i16.wrap(u64(stored)))
    (:signed, _) => u64.wrap(i32.wrap(u64(stored)))
    (:unsigned, _) => u64(stored)
    (:boolean, _) => if stored == 0 { 0 } else { 1 }
  }
}

pub spec fn value_of(kind: Kind, bits: u64) -> F64 {
  match kind {
    :float32 => F64(F32.from_bits(u32.wrap(bits)))
    :float64 => F64.from_bits(bits)
    :int64 => F64(Int.wrap(bits))
    :uint64 => F64(bits)
  }
}

// Whether it's neither NaN, infinite nor missing.
pub spec fn is_number(kind: Kind, bits: u64, missing: F64) -> Bool {
  if kind is :float32 {
    single = F32.from_bits(u32.wrap(bits))
    return single.is_finite() and not is_single_marker(single, missing)
  }

  value_of(kind, bits).is_finite() and value_of(kind, bits) != missing
}

// How many representable values it is above zero, or below if that's negative.
pub spec fn place_of(kind: Kind, bits: u64) -> Int {
  match kind {
    :float32 => if u32.wrap(bits) < 1 << 31 {
      Int(u32.wrap(bits))
    } else {
      (1 << 31) - Int(u32.wrap(bits))
    }
    :float64 => if bits < 1 << 63 { Int(bits) } else { (1 << 63) - Int(bits) }
    :int64 => Int.wrap(bits)
    :uint64 => Int(bits)
  }
}

pub spec fn ulps_between(kind: Kind, was: u64, now: u64) -> u64 {
  u64((place_of(kind, was) - place_of(kind, now)).abs())
}

pub spec fn is_unchanged(kind: Kind, was: u64, now: u64) -> Bool {
  ulps_between(kind, was, now) == 0
    or (value_of(kind, was).is_nan() and value_of(kind, now).is_nan())
}

// Whether two numbers meet one of the bounds.
pub spec fn is_near(kind: Kind, was: u64, now: u64, tolerance: Tolerance) -> Bool {
  (a, b, ulps) = (value_of(kind, was), value_of(kind, now), ulps_between(kind, was, now))
  absolute = if kind.is_float { (b - a).abs() } else { F64(ulps) }
  overflows = kind is :float64 and absolute > F64.max_value()
  relative = if overflows { b.abs() / a.abs() + 1.0 } else { absolute / a.abs() }
  absolute <= tolerance.absolute
    or relative <= tolerance.relative
    or (kind.is_float and ulps <= tolerance.ulps)
}

pub spec fn are_numbers(kind: Kind, was: u64, now: u64, missing: F64) -> Bool {
  is_number(kind, was, missing) and is_number(kind, now, missing)
}

pub spec fn is_mismatch(kind: Kind, was: u64, now: u64, tolerance: Tolerance) -> Bool {
  opaque

  not is_unchanged(kind, was, now)
    and not (are_numbers(kind, was, now, tolerance.missing) and is_near(kind, was, now, tolerance))
}

pub spec fn became_invalid(kind: Kind, was: u64, now: u64, missing: F64) -> Bool {
  is_number(kind, was, missing) and not is_number(kind, now, missing)
}

// A flaw is a change to or from a NaN, an infinity or a missing value.
pub spec fn is_flaw(kind: Kind, was: u64, now: u64, missing: F64) -> Bool {
  opaque

  not is_unchanged(kind, was, now) and not are_numbers(kind, was, now, missing)
}

spec fn whole_number(value: F64) -> Int? {
  if value == value.trunc() { value.to_int() } else { none }
}

spec fn whole_offset(offset: Offset) -> Int? {
  match offset {
    :float(value) => whole_number(value)
    :long(amount) => amount
  }
}

spec fn float_offset(offset: Offset) -> F64 {
  match offset {
    :float(value) => value
    :long(amount) => F64(amount)
  }
}

// The old value times the factor, plus the offset, rounded to its kind. None if no integer is that.
// Nothing is rounded if all three are integers.
pub spec fn rescaled(kind: Kind, bits: u64, rescale: Rescale) -> u64? {
  if not kind.is_float
      and whole_number(rescale.factor) is some(factor)
      and whole_offset(rescale.offset) is some(offset) {
    whole = place_of(kind, bits) * factor + offset
    if kind is :uint64 {
      return if 0 <= whole < 1 << 64 { u64(whole) } else { none }
    }

    return if -(1 << 63) <= whole < 1 << 63 { u64.wrap(whole) } else { none }
  }

  exact = value_of(kind, bits) * rescale.factor + float_offset(rescale.offset)
  half_range = 9_223_372_036_854_775_808.0
  match kind {
    :float32 => u64(F32(exact).bits())
    :float64 => exact.bits()
    :int64 => u64.wrap(try exact.round_half_even().to_int())
    :uint64 if exact < half_range => u64(try exact.round_half_even().to_int(low: 0))
    :uint64 => u64(try (exact - half_range).to_int(low: 0)) | (1 << 63)
  }
}

// Whether a pair is a mismatch once it's rescaled, which only a pair of numbers can be.
pub spec fn is_mismatch_after(
  kind: Kind,
  was: u64,
  now: u64,
  tolerance: Tolerance,
  rescale: Rescale?,
) -> Bool {
  if rescale is some(line) and are_numbers(kind, was, now, tolerance.missing) {
    predicted = rescaled(kind, was, line) else return true
    return is_mismatch(kind, predicted, now, tolerance)
  }

  is_mismatch(kind, was, now, tolerance)
}

// The same for a flaw. An integer that's taken out of range is none of the three.
pub spec fn is_flaw_after(kind: Kind, was: u64, now: u64, missing: F64, rescale: Rescale?) -> Bool {
  if rescale is some(line) and are_numbers(kind, was, now, missing) {
    predicted = rescaled(kind, was, line) else return false
    return is_flaw(kind, predicted, now, missing)
  }

  is_flaw(kind, was, now, missing)
}

// Whether the value at this position is in the horizon's step, or a later one.
pub spec fn is_drifting(grid: Grid, position: Int, tolerance: Tolerance) -> Bool {
  tolerance.horizon is some(step)
    and grid.time_axis is some(axis)
    and grid.coordinate(position, axis) >= step
}

// Old and new values side by side.
pub data Pairs {
  kind: Kind,
  was: [u8],
  now: [u8],
  tolerance: Tolerance,
  rescale: Rescale? = none,
  stored_as: (Element, Element)? = none,  // none if both are in little-endian `kind` already
  placed: (Grid, Size)? = none,  // their array, and their start in it, or none to ignore a horizon
}

pub spec fn Pairs.size(self) -> Int {
  if @stored_as is some((from, _)) { @was.size / from.width } else { @was.size / @kind.width }
}

pub spec fn Pairs.was_at(self, at: Int) -> u64 {
  (from, _) = @stored_as else return bits_at(@kind, @was, at)
  stored_at(from, @kind, @tolerance.missing, @was, at)
}

pub spec fn Pairs.now_at(self, at: Int) -> u64 {
  (_, to) = @stored_as else return bits_at(@kind, @now, at)
  stored_at(to, @kind, @tolerance.missing, @now, at)
}

pub spec fn Pairs.is_drifting(self, at: Int) -> Bool {
  @placed is some((grid, start)) and is_drifting(grid, start + at, @tolerance)
}

pub spec fn Pairs.is_mismatch(self, at: Int) -> Bool {
  if @is_drifting(at) { return @is_flaw(at) }
  0 <= at < @size() and is_mismatch_after(@kind, @was_at(at), @now_at(at), @tolerance, @rescale)
}

pub spec fn Pairs.is_flaw(self, at: Int) -> Bool {
  0 <= at < @size() and is_flaw_after(@kind, @was_at(at), @now_at(at), @tolerance.missing, @rescale)
}

pub spec fn Pairs.became_invalid(self, at: Int) -> Bool {
  0 <= at < @size() and became_invalid(@kind, @was_at(at), @now_at(at), @tolerance.missing)
}

pub spec fn Pairs.are_all_within(self) -> Bool {
  every at in 0..@size() { not @is_mismatch(at) }
}

pub spec fn Pairs.mismatches(self) -> Int { range_list(0, @size()).count(at => @is_mismatch(at)) }

pub spec fn Pairs.invalid(self) -> Int { range_list(0, @size()).count(at => @became_invalid(at)) }

pub spec fn absolute_error(kind: Kind, was: u64, now: u64) -> F64 {
  if kind.is_float {
    (value_of(kind, now) - value_of(kind, was)).abs()
  } else {
    F64(ulps_between(kind, was, now))
  }
}

pub spec fn Pairs.error_at(self, at: Int) -> F64 { absolute_error(@kind, @was_at(at), @now_at(at)) }

pub spec fn Pairs.magnitude_at(self, at: Int) -> F64 { value_of(@kind, @was_at(at)).abs() }

pub spec fn Pairs.differ(self, at: Int) -> Bool {
  not is_unchanged(@kind, @was_at(at), @now_at(at))
}

// Whether the pair differs, and neither value is NaN, infinite or missing.
pub spec fn Pairs.is_measured(self, at: Int) -> Bool {
  @differ(at) and are_numbers(@kind, @was_at(at), @now_at(at), @tolerance.missing)
}

pub spec fn Pairs.is_rounding(self, at: Int, noise: F64) -> Bool {
  @is_mismatch(at) and @is_measured(at) and @error_at(at) <= noise
}

pub spec fn Pairs.is_real(self, at: Int, noise: F64) -> Bool {
  @is_mismatch(at) and not @is_rounding(at, noise)
}

// A number that became NaN, infinite or missing is a mismatch, whatever the bounds are.
pub proof fn invalid_is_never_passed(kind: Kind, was: u64, now: u64, tolerance: Tolerance) {
  claim if became_invalid(kind, was, now, tolerance.missing) {
    is_mismatch(kind, was, now, tolerance)
  }
}

// It's one after the horizon too.
pub proof fn invalid_is_mismatch(pairs: Pairs) {
  require pairs.rescale is none
  claim every at in 0..pairs.size() { not pairs.became_invalid(at) or pairs.is_mismatch(at) }
}

// Comparing a float32 with a float64 doesn't turn its NaN, infinity or marker into a number.
pub proof fn widening_keeps_invalid(bits: u32, missing: F64) {
  spec widened = bits_as(:float64, Element { class: :float, width: 4 }, missing, bits)
  claim if not is_number(:float32, bits, missing) { not is_number(:float64, widened, missing) }
}

// A zero is a number unless the marker is 0 itself, and widening a float32's leaves it a zero.
pub proof fn zero_is_a_number(kind: Kind, bits: u64, missing: F64) {
  spec single = Element { class: :float, width: 4 }
  claim if value_of(kind, bits) == 0.0 and missing != 0.0 { is_number(kind, bits, missing) }
  claim if value_of(:float32, bits) == 0.0 {
    value_of(:float64, bits_as(:float64, single, missing, bits)) == 0.0
  }
}

// A value that kept its bits is neither.
pub proof fn same_bits_pass(kind: Kind, bits: u64, tolerance: Tolerance) {
  claim not is_mismatch(kind, bits, bits, tolerance)
  claim not is_flaw(kind, bits, bits, tolerance.missing)
}
