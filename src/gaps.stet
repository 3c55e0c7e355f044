// The vector loop for tracing, which finds how far apart each pair of a chunk is.
import cpu/simd512
import ./compare { Chunk, Pairing }
import ./numbers { Kind }
import ./tolerance { Tolerance, is_same }

// For two valid numbers that differ, these have the absolute error and the absolute old value.
// Otherwise they have 0, except that a mismatch with an invalid value has an error of NaN, which no
// noise covers.
pub data Gaps { errors: List<F64>, magnitudes: List<F64> }

pub fn gaps_in(pairing: Pairing, chunk: Chunk) -> Gaps {
  tolerance = pairing.tolerance.for_kind(pairing.kind)
  pairing.converted(chunk.was, chunk.now, (was, now) => measure(pairing.kind, was, now, tolerance))
}

// Each arm passes a literal, and so gets a loop that's compiled for that kind alone.
simd fn measure(kind: Kind, was: [u8], now: [u8], tolerance: Tolerance) -> Gaps {
  require was.size == now.size

  simd512.enable()
  match kind {
    :float32 => measure_as(:float32, was, now, tolerance)
    :float64 => measure_as(:float64, was, now, tolerance)
    :int64 => measure_as(:int64, was, now, tolerance)
    :uint64 => measure_as(:uint64, was, now, tolerance)
  }
}

inline fn measure_as(kind: Kind, was: [u8], now: [u8], tolerance: Tolerance) -> Gaps {
  count = was.size / kind.width
  var errors = List.filled(count, 0.0), magnitudes = List.filled(count, 0.0)
  for at in 0..count {
    (from, to) = (kind.load(was, at), kind.load(now, at))
    (differs, are_valid) =
      (not is_same(from, to), tolerance.is_valid(from) & tolerance.is_valid(to))
    error = if are_valid { kind.errors(from, to).absolute } else { F64.nan() }
    errors[at] = if differs { error } else { 0.0 }
    magnitudes[at] = if differs & are_valid { from.value.abs() } else { 0.0 }
  }

  Gaps { errors, magnitudes }
}
