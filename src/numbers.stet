// The number formats that values are compared in, and how far apart two values are.
import ./model

pub table Kind | width: Size | is_float: Bool {
  float32      | 4           | true
  float64      | 8           | true
  int64        | 8           | false
  uint64       | 8           | false
}

// `rank` is the value's place in the order of all that its kind can represent, so neighbors differ
// by 1, and both zeros have the same rank. For an integer above 2^53, only the rank is exact.
pub data Number { value: F64, rank: Int }

// `ulps` is how many representable values one has to move to get from one number to the other.
pub data Errors { absolute: F64 = 0.0, relative: F64 = 0.0, ulps: u64 = 0 }

const sign_bit: u64 = 1 << 63
const two_to_63 = 9_223_372_036_854_775_808.0

inline fn from_float64(bits: u64) -> Number {
  magnitude = Int(bits & 0x7fff_ffff_ffff_ffff)
  Number {
    value: F64.from_bits(bits),
    rank: if Int.wrap(bits) < 0 { -magnitude } else { magnitude },
  }
}

inline fn from_float32(bits: u32) -> Number {
  magnitude = i32(bits & 0x7fff_ffff)
  rank = if i32.wrap(bits) < 0 { -magnitude } else { magnitude }
  Number { value: F64(F32.from_bits(bits)), rank }
}

inline fn from_int64(bits: u64) -> Number {
  Number { value: F64(Int.wrap(bits)), rank: Int.wrap(bits) }
}

inline fn from_uint64(bits: u64) -> Number {
  Number { value: F64(bits), rank: Int.wrap(bits ^ sign_bit) }
}

// What `load` makes of a value's bits.
pub spec fn Kind.number(self, bits: u64) -> Number {
  match self {
    :float32 => from_float32(u32.wrap(bits))
    :float64 => from_float64(bits)
    :int64 => from_int64(bits)
    :uint64 => from_uint64(bits)
  }
}

// Reads the value with this index from little-endian bytes.
pub inline fn Kind.load(self, bytes: [u8], index: Size) -> Number {
  claim identical(result, @number(model.bits_at(self, bytes, index)))

  match self {
    :float32 => from_float32(bytes.load_le32(4 * index))
    :float64 => from_float64(bytes.load_le64(8 * index))
    :int64 => from_int64(bytes.load_le64(8 * index))
    :uint64 => from_uint64(bytes.load_le64(8 * index))
  }
}

// The exact value of a number of an integer kind.
pub inline fn Kind.integer(self, number: Number) -> i128 {
  i128(number.rank) + if self is :uint64 { 1 << 63 } else { 0 }
}

// The number of an integer kind that has this value, if it fits.
pub inline fn Kind.exactly(self, value: i128) -> Number? {
  if self is :uint64 {
    u64.of(value).map(n => from_uint64(n))
  } else {
    Int.of(value).map(n => from_int64(u64.wrap(n)))
  }
}

// Rounds to this kind. What doesn't fit comes out as an infinity, or as none for an integer kind.
pub inline fn Kind.nearest(self, value: F64) -> Number? {
  match self {
    :float32 => from_float32(F32(value).bits())
    :float64 => from_float64(value.bits())
    :int64 => value.round_half_even().to_int().map(n => from_int64(u64.wrap(n)))
    :uint64 => if value < two_to_63 {
      value.round_half_even().to_int(low: 0).map(n => from_uint64(u64(n)))
    } else {
      (value - two_to_63).to_int(low: 0).map(n => from_uint64(u64(n) | sign_bit))
    }
  }
}

// The relative error is measured against `was`, so it's infinite for a zero that changed. The
// errors only mean something if both numbers are finite.
pub inline fn Kind.errors(self, was: Number, now: Number) -> Errors {
  // Ranks can be further apart than an Int holds, but never further than a u64 does.
  ulps = u64.wrap(max(was.rank, now.rank) -% min(was.rank, now.rank))
  absolute = if @is_float { (now.value - was.value).abs() } else { F64(ulps) }

  // Two huge doubles of opposite sign have a difference that overflows, and a ratio that doesn't.
  overflowed = (self == :float64) & (absolute > F64.max_value())
  ratio = (if overflowed { now.value.abs() } else { absolute }) / was.value.abs()
  relative = if ulps == 0 { 0.0 } else if overflowed { ratio + 1.0 } else { ratio }
  Errors { absolute, relative, ulps }
}

pub fn Errors.worst(self, other: Errors) -> Errors {
  Errors {
    absolute: max(@absolute, other.absolute),
    relative: max(@relative, other.relative),
    ulps: max(@ulps, other.ulps),
  }
}
