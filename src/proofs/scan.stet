part of scan

// Whether this is what `for_kind` makes of some tolerance.
pub spec fn is_for_kind(tolerance: Tolerance, kind: Kind) -> Bool {
  match kind {
    :float32 => identical(tolerance.missing, F64(F32(tolerance.missing)))
      or tolerance.missing == F64(F32(tolerance.missing))
    :float64 => true
    :int64 | :uint64 => tolerance.ulps == 0
  }
}

proof fn narrowing_undoes_widening(a: F32) {
  claim F32(F64(a)) == a or (a.is_nan() and F32(F64(a)).is_nan())

  cases a.is_finite()
}

// Rounding a marker to float32 ahead of time changes no pair's verdict.
pub proof fn for_kind_changes_no_rule(kind: Kind, given: Tolerance) {
  spec tolerance = given.for_kind(kind)
  claim is_for_kind(tolerance, kind)
  claim every bits: u64 {
    model.is_number(kind, bits, tolerance.missing) == model.is_number(kind, bits, given.missing)
  }

  claim every was: u64 {
    every now: u64 {
      model.is_mismatch(kind, was, now, tolerance) == model.is_mismatch(kind, was, now, given)
        and model.is_flaw(kind, was, now, tolerance.missing)
          == model.is_flaw(kind, was, now, given.missing)
    }
  }

  narrowing_undoes_widening(F32(given.missing))
}

// `judge` gives the plain version's answer, for every kind.
pub proof fn judges_plainly(kind: Kind, was: u64, now: u64, tolerance: Tolerance) {
  spec (a, b) = (kind.number(was), kind.number(now))

  require is_for_kind(tolerance, kind)

  claim judge(kind, a, b, tolerance, none).is_mismatch
    == model.is_mismatch(kind, was, now, tolerance)
  claim judge(kind, a, b, tolerance, none).is_flaw
    == model.is_flaw(kind, was, now, tolerance.missing)

  reads_plainly(kind, was, tolerance)
  reads_plainly(kind, now, tolerance)
  same_is_unchanged(kind, was, now)
}

pub proof fn same_is_unchanged(kind: Kind, was: u64, now: u64) {
  claim is_same(kind.number(was), kind.number(now)) == model.is_unchanged(kind, was, now)

  cases kind
}

pub proof fn reads_plainly(kind: Kind, bits: u64, tolerance: Tolerance) {
  spec number = kind.number(bits)

  require is_for_kind(tolerance, kind)

  claim identical(number.value, model.value_of(kind, bits))
  claim number.rank == model.place_of(kind, bits) - if kind is :uint64 { 1 << 63 } else { 0 }
  claim tolerance.is_valid(number) == model.is_number(kind, bits, tolerance.missing)
}

pub proof fn judges_rescaled(
  kind: Kind,
  was: u64,
  now: u64,
  tolerance: Tolerance,
  rescale: Rescale?,
) {
  spec pair = judge(kind, kind.number(was), kind.number(now), tolerance, rescale)

  require is_for_kind(tolerance, kind), rescale is none or not kind.is_float

  claim pair.is_mismatch == model.is_mismatch_after(kind, was, now, tolerance, rescale)
  claim pair.is_flaw == model.is_flaw_after(kind, was, now, tolerance.missing, rescale)
  claim pair.became_invalid == model.became_invalid(kind, was, now, tolerance.missing)

  reads_plainly(kind, was, tolerance)
  reads_plainly(kind, now, tolerance)
  judges_plainly(kind, was, now, tolerance)
  if rescale is some(line) {
    predicts_plainly(kind, was, line)
    if model.rescaled(kind, was, line) is some(predicted) {
      judges_plainly(kind, predicted, now, tolerance)
    }
  }
}

proof fn predicts_plainly(kind: Kind, was: u64, rescale: Rescale) {
  spec number = rescale.predict(kind, kind.number(was))

  require not kind.is_float

  claim if model.rescaled(kind, was, rescale) is some(predicted) {
    number is some(found) and identical(found, kind.number(predicted))
  } else {
    number is none
  }

  prove kind.integer(kind.number(was)) == model.place_of(kind, was)
}

// Whether the loops can take them.
pub spec fn are_ready(pairs: Pairs) -> Bool {
  pairs.was.size == pairs.now.size
    and pairs.stored_as is none
    and pairs.placed is none
    and is_for_kind(pairs.tolerance, pairs.kind)
    and (pairs.rescale is none or not pairs.kind.is_float)
}

// How many of the values are in whole blocks.
pub spec fn in_blocks(pairs: Pairs) -> Int { pairs.size() / block_size * block_size }

// Whether a word has the mismatches among `count` values from `start`, and no other bits.
spec fn has_mismatches(word: u64, pairs: Pairs, start: Int, count: Int) -> Bool {
  every j in 0..64 {
    has_bit(word, j) == (j < count and pairs.is_mismatch(start + j))
  }
}

pub spec fn has_flaws(word: u64, pairs: Pairs, start: Int, count: Int) -> Bool {
  every j in 0..64 { has_bit(word, j) == (j < count and pairs.is_flaw(start + j)) }
}

pub spec fn has_invalid(word: u64, pairs: Pairs, start: Int, count: Int) -> Bool {
  every j in 0..64 {
    has_bit(word, j) == (j < count and pairs.became_invalid(start + j))
  }
}

// A block's value is the whole chunk's.
pub proof fn loads_from_block(pairs: Pairs, block: Int, at: Int) {
  spec bytes = block_size * pairs.kind.width

  require pairs.was.size == pairs.now.size, 0 <= block, (block + 1) * bytes <= pairs.was.size
  require 0 <= at < block_size, pairs.stored_as is none

  claim model.bits_at(pairs.kind, pairs.was[block * bytes..][..bytes], at)
    == pairs.was_at(block_size * block + at)
  claim model.bits_at(pairs.kind, pairs.now[block * bytes..][..bytes], at)
    == pairs.now_at(block_size * block + at)
}

// A word is built from rows of a few bits.
pub proof fn adds_row(word: u64, row: u64, shift: Int) {
  require 0 <= shift < 64
  claim every j in 0..64 {
    has_bit(word | (row <<% shift), j) == (has_bit(word, j) or has_bit(row, j - shift))
  }
}
