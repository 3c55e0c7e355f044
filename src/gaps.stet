// The vector loop for tracing, which finds how far apart each pair of a chunk is.
import cpu/simd512
import ./model { Pairs }
import ./numbers { Kind }
import ./pairing { Chunk, Pairing }
import ./scan
import ./tolerance { Tolerance, is_same }

// For two valid numbers that differ, these have the absolute error and the absolute old value.
// They have 0 for a pair that's the same, and NaN, which no noise covers, for a mismatch with an
// invalid value.
pub data Gaps { errors: List<F64>, magnitudes: List<F64> }

// Whether it has the plain version's gap for this pair.
spec fn Gaps.is_plain_at(self, pairs: Pairs, at: Int) -> Bool {
  0 <= at < @errors.size == @magnitudes.size
    and if pairs.is_measured(at) {
      identical(@errors[at], pairs.error_at(at)) and @magnitudes[at] == pairs.magnitude_at(at)
    } else if pairs.differ(at) {
      @errors[at].is_nan() and @magnitudes[at].is_nan()
    } else {
      @errors[at] == 0.0 and @magnitudes[at] == 0.0
    }
}

pub spec fn Gaps.is_plain(self, pairs: Pairs) -> Bool {
  every at in 0..pairs.size() { @is_plain_at(pairs, at) }
}

pub fn gaps_in(pairing: Pairing, chunk: Chunk) -> Gaps {
  require pairing.have_values(chunk.was, chunk.now, chunk.count)

  claim result.is_plain(pairing.pairs(chunk.was, chunk.now))

  tolerance = pairing.tolerance.for_kind(pairing.kind)
  proof scan.for_kind_changes_no_rule(pairing.kind, pairing.tolerance)
  pairing.converted(chunk.was, chunk.now, (was, now) => measure(pairing.kind, was, now, tolerance))
}

// Each arm passes a literal, and so gets a loop that's compiled for that kind alone.
simd fn measure(kind: Kind, was: [u8], now: [u8], tolerance: Tolerance) -> Gaps {
  require was.size == now.size

  proved require scan.is_for_kind(tolerance, kind)
  claim result.is_plain(Pairs { kind, was, now, tolerance })

  simd512.enable()
  match kind {
    :float32 => measure_as(:float32, was, now, tolerance)
    :float64 => measure_as(:float64, was, now, tolerance)
    :int64 => measure_as(:int64, was, now, tolerance)
    :uint64 => measure_as(:uint64, was, now, tolerance)
  }
}

inline fn measure_as(kind: Kind, was: [u8], now: [u8], tolerance: Tolerance) -> Gaps {
  spec pairs = Pairs { kind, was, now, tolerance }
  proved require scan.are_ready(pairs)
  claim result.is_plain(pairs)

  count = was.size / kind.width
  var errors = List.filled(count, 0.0), magnitudes = List.filled(count, 0.0)
  for at in 0..count {
    invariant every done in 0..at { Gaps { errors, magnitudes }.is_plain_at(pairs, done) }

    proof scan.reads_plainly(kind, pairs.was_at(at), tolerance)
    proof scan.reads_plainly(kind, pairs.now_at(at), tolerance)
    proof scan.same_is_unchanged(kind, pairs.was_at(at), pairs.now_at(at))
    proof error_is_plain(kind, pairs.was_at(at), pairs.now_at(at))
    (from, to) = (kind.load(was, at), kind.load(now, at))
    (differs, are_valid) =
      (not is_same(from, to), tolerance.is_valid(from) & tolerance.is_valid(to))
    error = if are_valid { kind.errors(from, to).absolute } else { F64.nan() }
    magnitude = if are_valid { from.value.abs() } else { F64.nan() }
    errors[at] = if differs { error } else { 0.0 }
    magnitudes[at] = if differs { magnitude } else { 0.0 }
  }

  Gaps { errors, magnitudes }
}

proof fn error_is_plain(kind: Kind, was: u64, now: u64) {
  spec errors = kind.errors(kind.number(was), kind.number(now))
  claim identical(errors.absolute, model.absolute_error(kind, was, now))

  prove errors.ulps == model.ulps_between(kind, was, now)
  cases kind
}
