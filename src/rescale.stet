// A factor and an offset, and what they predict of an old value.
import ./numbers { Kind, Number }
import ./tolerance { Tolerance }

type Finite = F64 where it.is_finite()

// An offset is `long` only if it's an integer with more digits than a float64 holds.
pub type Offset = float(Finite) | long(Int)

pub inline fn Offset.nearest_float(self) -> F64 {
  match self {
    :float(value) => value
    :long(amount) => F64(amount)
  }
}

// Its value, if that's a whole number that fits in an Int.
inline fn Offset.whole(self) -> Int? {
  match self {
    :float(value) => whole_of(value)
    :long(amount) => amount
  }
}

inline fn whole_of(value: F64) -> Int? {
  if value == value.trunc() { value.to_int() } else { none }
}

// Says that each new value is the old one times `factor`, plus `offset`.
pub data Rescale { factor: Finite = 1.0, offset: Offset = :float(0.0) }

pub fn Rescale.moved_by(amount: Int) -> Rescale {
  Rescale {
    offset: if F64(amount).to_int() == amount { :float(F64(amount)) } else { :long(amount) },
  }
}

// A rescaling as it's worked out in float64. Unlike an Offset, this can go in vector lanes.
pub data Line { factor: F64, offset: F64 }

pub inline fn Rescale.line(self) -> Line {
  Line { factor: @factor, offset: @offset.nearest_float() }
}

pub inline fn Line.apply(self, value: F64) -> F64 { value * @factor + @offset }

// Whole numbers are applied to an integer exactly, since a float64 would drop its last digits.
pub inline fn Rescale.predict(self, kind: Kind, was: Number) -> Number? {
  if not kind.is_float and whole_of(@factor) is some(factor) and @offset.whole() is some(offset) {
    return kind.exactly(kind.integer(was) * factor + offset)
  }

  kind.nearest(@line().apply(was.value))
}

// The absolute bound shrinks with the values. Otherwise a tiny factor would fit any tiny garbage.
pub fn Rescale.tightened(self, tolerance: Tolerance) -> Tolerance {
  claim result.absolute <= tolerance.absolute

  Tolerance { ..tolerance, absolute: min(tolerance.absolute * @factor.abs(), tolerance.absolute) }
}
