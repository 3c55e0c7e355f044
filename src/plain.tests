// The plain version of the comparison, written from the README. It takes one pair at a time, and
// shares types with the program but no code.
import sim
import ./numbers { Errors, Kind }
import ./tolerance { Tolerance }

pub data Comparison {
  differing: Int = 0,
  largest: Errors = Errors {},
  mismatches: List<Int> = [],
  became_invalid: List<Int> = [],
}

// Values are given by their bits, so that any NaN and any integer can be.
pub fn value_of(kind: Kind, bits: u64) -> F64 {
  match kind {
    :float32 => F64(F32.from_bits(u32(bits)))
    :float64 => F64.from_bits(bits)
    :int64 => F64(Int.wrap(bits))
    :uint64 => F64(bits)
  }
}

fn ulps_between(kind: Kind, a: u64, b: u64) -> u64 {
  if kind is :int64 { return u64((i128(Int.wrap(a)) - i128(Int.wrap(b))).abs()) }
  if kind is :uint64 { return max(a, b) - min(a, b) }
  sign: u64 = if kind is :float32 { 1 << 31 } else { 1 << 63 }
  if a / sign == b / sign { max(a, b) - min(a, b) } else { a % sign + b % sign }
}

// A float32 file holds its marker rounded. One that only rounds to 0 marks nothing there.
pub fn marker_in(kind: Kind, missing: F64) -> F64 {
  if kind is not :float32 or missing == 0.0 { return missing }
  if F64(F32(missing)) == 0.0 { F64.nan() } else { F64(F32(missing)) }
}

// Whether it's neither NaN, infinite nor missing.
pub fn is_number(kind: Kind, bits: u64, missing: F64) -> Bool {
  value_of(kind, bits).is_finite() and value_of(kind, bits) != marker_in(kind, missing)
}

pub fn compare(kind: Kind, was: [u64], now: [u64], tolerance: Tolerance) -> Comparison {
  is_float = kind is :float32 | :float64
  missing = marker_in(kind, tolerance.missing)
  var found = Comparison {}
  for at in 0..was.size {
    (a, b) = (value_of(kind, was[at]), value_of(kind, now[at]))
    ulps = ulps_between(kind, was[at], now[at])
    if ulps == 0 or (a.is_nan() and b.is_nan()) { continue }
    found.differing += 1

    if not a.is_finite() or a == missing {
      found.mismatches.push(at)
      continue
    }

    if not b.is_finite() or b == missing {
      found.mismatches.push(at)
      found.became_invalid.push(at)
      continue
    }

    absolute = if is_float { (a - b).abs() } else { F64(ulps) }
    relative = if absolute.is_finite() { absolute / a.abs() } else { 1.0 - b / a }
    if absolute > found.largest.absolute { found.largest.absolute = absolute }
    if relative > found.largest.relative { found.largest.relative = relative }
    if ulps > found.largest.ulps { found.largest.ulps = ulps }

    if absolute <= tolerance.absolute or relative <= tolerance.relative { continue }
    if is_float and ulps <= tolerance.ulps { continue }
    found.mismatches.push(at)
  }

  found
}

pub fn bits_of(kind: Kind, value: F64) -> u64 {
  match kind {
    :float32 => F32(value).bits()
    :float64 => value.bits()
    :int64 | :uint64 => u64.wrap(value.round_half_even().to_int_clamped())
  }
}

pub fn bytes_of(kind: Kind, values: [u64]) -> List<u8> {
  var bytes = List<u8>()
  for bits in values {
    if kind is :float32 { bytes.put_le32(u32(bits)) } else { bytes.put_le64(bits) }
  }

  bytes
}

// Favors the values at which a comparison could go wrong, including those next to them.
pub fn any_value(kind: Kind) -> u64 {
  if Sim.below(4) == 0 {
    return fit(kind, (u64(Sim.below(1 << 32)) << 32) | u64(Sim.below(1 << 32)))
  }

  value = sim.one_of([
    0.0,
    -0.0,
    1.0,
    1.25,
    1.5,
    -1.0,
    4.0,
    5.0,
    -9999.0,
    1e20,
    3.4028234663852886e38,
    F64.max_value(),
    F64.min_value(),
    F64.infinity(),
    -F64.infinity(),
    F64.nan(),
  ])
  if Sim.below(3) == 0 { nearby(kind, bits_of(kind, value)) } else { bits_of(kind, value) }
}

fn nearby(kind: Kind, bits: u64) -> u64 { fit(kind, bits +% u64.wrap(Sim.below(13) - 6)) }

fn fit(kind: Kind, bits: u64) -> u64 {
  if kind is :float32 { bits & 0xffff_ffff } else { bits }
}

// Changes about one value in `rarity`, so that the first mismatch can be anywhere.
pub fn any_change(kind: Kind, values: [u64], rarity: Int) -> List<u64> {
  values.map(bits => {
    if Sim.below(rarity) != 0 { return bits }
    if Sim.below(2) == 0 { nearby(kind, bits) } else { any_value(kind) }
  })
}

pub fn any_tolerance() -> Tolerance {
  Tolerance {
    absolute: sim.one_of([0.0, 0.0, 0.5, 1.0, F64.max_value()]),
    relative: sim.one_of([0.0, 0.0, 1e-15, 0.25, 2.0, F64.max_value()]),
    ulps: sim.one_of([u64(0), 1, 4, 1 << 63, u64.max_value()]),
    missing: sim.one_of([F64.nan(), -9999.0, 1e20, 0.0, -1e-60]),
  }
}
