// The rule for whether a pair of values counts as the same result.
import ./model
import ./numbers { Errors, Kind, Number }

pub type Bound = F64 where 0.0 <= it <= F64.max_value(), "must be a finite number, 0 or more"
pub type StepCount = Int where it >= 1

// A pair passes if it meets any one of the three bounds. `missing` is the value that marks absent
// data, and is NaN if the array has no such marker. `time` is the time axis, as NumPy counts axes.
// The bounds only hold for the first `horizon` steps along it.
pub data Tolerance {
  absolute: Bound = 0.0,
  relative: Bound = 0.0,
  ulps: u64 = 0,
  missing: F64 = F64.nan(),
  time: Int? = none,
  horizon: StepCount? = none,
}

// A float32 file holds its marker rounded. A zero is too common to be taken for a tiny marker, so
// that becomes NaN, which marks nothing.
pub inline fn float32_marker(missing: F64) -> F32 {
  if F32(missing) == F32(0) and missing != 0.0 { F32.nan() } else { F32(missing) }
}

// `ulps` allows for rounding, and integers aren't rounded.
pub fn Tolerance.for_kind(self, kind: Kind) -> Tolerance {
  match kind {
    :float32 => Tolerance { ..self, missing: F64(float32_marker(@missing)) }
    :float64 => self
    :int64 | :uint64 => Tolerance { ..self, ulps: 0 }
  }
}

// These three run in vector lanes, so they use `&` and `|`, which don't branch.
pub inline fn Tolerance.is_valid(self, number: Number) -> Bool {
  (number.value.abs() <= F64.max_value()) & (number.value != @missing)
}

pub inline fn is_same(was: Number, now: Number) -> Bool {
  ((was.rank == now.rank) & (was.value == now.value)) | (was.value.is_nan() & now.value.is_nan())
}

pub inline fn Tolerance.passes(self, was: Number, now: Number, errors: Errors) -> Bool {
  // A change between a number and an invalid value never passes, whatever the bounds are. Unlike
  // `judges_plainly`, these claims also hold whatever errors a caller gives.
  claim if is_number(was.value, @missing) != is_number(now.value, @missing) { not result }

  // A value that didn't change always passes.
  claim if identical(was, now) { result }

  is_near = (errors.absolute <= @absolute) | (errors.relative <= @relative) | (errors.ulps <= @ulps)
  is_same(was, now) | (@is_valid(was) & @is_valid(now) & is_near)
}

spec fn is_number(value: F64, missing: F64) -> Bool { value.is_finite() and value != missing }

// All that a float64 can hold, in order. They're parsed, so each is just what a user's `abs` gives.
const powers_of_ten: List<Bound> =
  List.filled_by(632, at => Bound("1e{at - 323}".to_float() else panic("it's a number")))

// Raises `abs` to the smallest power of ten that covers an error that's rounding.
pub fn Tolerance.covering(self, error: F64) -> Tolerance {
  // It passes all that passed before, and any two numbers that are no further apart than `error`.
  claim every kind: Kind {
    every was: u64 {
      every now: u64 {
        is_covered = model.are_numbers(kind, was, now, @missing)
          and model.absolute_error(kind, was, now) <= error
        if is_covered or not model.is_mismatch(kind, was, now, self) {
          not model.is_mismatch(kind, was, now, result)
        }
      }
    }
  }

  power = powers_of_ten.first_where(each => error <= each) else panic("noise is far below 1e308")
  Tolerance { ..self, absolute: max(@absolute, power) }
}
