part of float_lanes

// A mismatch is either between two numbers that are too far apart, which the main loops mark, or a
// flaw, which `add_flaws` does.
spec fn is_far(pairs: Pairs, at: Int) -> Bool { pairs.is_mismatch(at) and are_numbers(pairs, at) }

spec fn is_direct(pairs: Pairs) -> Bool {
  pairs.rescale is none and pairs.stored_as is none and pairs.placed is none
}

spec fn are_numbers(pairs: Pairs, at: Int) -> Bool {
  model.are_numbers(pairs.kind, pairs.was_at(at), pairs.now_at(at), pairs.tolerance.missing)
}

spec fn is_blank(found: Scan, has_unmeasured: [Bool], pairs: Pairs) -> Bool {
  found.has_room_for(pairs.size())
    and (every word in found.mismatches.words { word == 0 })
    and has_unmeasured.size == pairs.size() / block_size
}

// Each block that has a flaw is flagged.
spec fn flags_flaws(flags: [Bool], pairs: Pairs) -> Bool {
  every block in 0..flags.size { flags[block] or has_no_flaw(pairs, block) }
}

spec fn has_no_flaw(pairs: Pairs, block: Int) -> Bool {
  every at in block_size * block..block_size * (block + 1) { not pairs.is_flaw(at) }
}

spec fn has_added_flaws(found: Scan, before: Scan, pairs: Pairs, done: Int) -> Bool {
  end = block_size * found.mismatches.words.size
  found.has_room_for(pairs.size())
    and (every at in 0..end {
      found.mismatches.has(at) == (before.mismatches.has(at) or (at < done and pairs.is_flaw(at)))
    })
    and (every at in 0..end { found.flaws.has(at) == (at < done and pairs.is_flaw(at)) })
    and (every at in 0..end {
      found.became_invalid.has(at) == (at < done and pairs.became_invalid(at))
    })
}

spec fn marks_far(word: u64, pairs: Pairs, block: Int) -> Bool {
  every j in 0..64 { has_bit(word, j) == is_far(pairs, block_size * block + j) }
}

// The first `done` words are finished, and the others are empty.
spec fn marks_far_up_to(done: Int, words: [u64], pairs: Pairs) -> Bool {
  every block in 0..words.size {
    if block < done { marks_far(words[block], pairs, block) } else { words[block] == 0 }
  }
}

// The same, partway through the group at `first`, whose `waiting` blocks have only been held
// against `ulps`.
spec fn is_under_way(first: Int, done: Int, waiting: u64, words: [u64], pairs: Pairs) -> Bool {
  (every slot in 0..64 { not has_bit(waiting, slot) or first + slot < done })
    and every block in 0..words.size {
      if block >= done {
        words[block] == 0
      } else if has_bit(waiting, block - first) {
        has_many_ulps(words[block], pairs, block_size * block, block_size)
      } else {
        marks_far(words[block], pairs, block)
      }
    }
}

spec fn is_many_ulps(pairs: Pairs, at: Int) -> Bool {
  model.ulps_between(pairs.kind, pairs.was_at(at), pairs.now_at(at)) > pairs.tolerance.ulps
}

spec fn has_many_ulps(word: u64, pairs: Pairs, start: Int, count: Int) -> Bool {
  every j in 0..64 {
    has_bit(word, j) == (j < count and is_many_ulps(pairs, start + j))
  }
}

spec fn exceeds(error: F64, old_value: F64, tolerance: Tolerance) -> Bool {
  error > tolerance.absolute and error / old_value.abs() > tolerance.relative
}

// What `measure64` keeps of a pair, in `errors` and in `unmeasured`.
spec fn error64(pairs: Pairs, at: Int) -> F64 {
  (a, b) = (pairs.was_at(at), pairs.now_at(at))
  if is_measured64(a, b, pairs.tolerance.missing) {
    (F64.from_bits(b) - F64.from_bits(a)).abs()
  } else {
    0.0
  }
}

spec fn unmeasured64(pairs: Pairs, at: Int) -> u64 {
  (a, b) = (pairs.was_at(at), pairs.now_at(at))
  if is_measured64(a, b, pairs.tolerance.missing) { 0 } else { a ^ b }
}

// What `measure32` keeps of one, in `measured` and in `unmeasured`.
spec fn value32(pairs: Pairs, at: Int) -> F32 {
  (a, b) = (u32.wrap(pairs.was_at(at)), u32.wrap(pairs.now_at(at)))
  F32.from_bits(if is_measured32(a, b, float32_marker(pairs.tolerance.missing)) { b } else { a })
}

spec fn unmeasured32(pairs: Pairs, at: Int) -> u32 {
  (a, b) = (u32.wrap(pairs.was_at(at)), u32.wrap(pairs.now_at(at)))
  if is_measured32(a, b, float32_marker(pairs.tolerance.missing)) { 0 } else { a ^ b }
}

spec fn has_errors(errors: [F64; block_size], pairs: Pairs, start: Int, count: Int) -> Bool {
  every j in 0..min(count, block_size) { identical(errors[j], error64(pairs, start + j)) }
}

spec fn has_values(measured: [F32], pairs: Pairs, first: Int, waiting: u64) -> Bool {
  every at in 0..measured.size {
    if has_bit(waiting, at / block_size) {
      identical(measured[at], value32(pairs, block_size * first + at))
    }
  }
}

// The slot has its first `count` values, and the earlier slots are as they were.
spec fn has_filled(
  measured: [F32],
  before: [F32],
  pairs: Pairs,
  first: Int,
  slot: Int,
  count: Int,
) -> Bool {
  measured.size == before.size and every at in 0..min(slot * block_size + count, measured.size) {
    identical(
      measured[at],
      if at < slot * block_size { before[at] } else { value32(pairs, block_size * first + at) },
    )
  }
}

// If there's a flaw among `count` values from `start`, some lane isn't 0.
spec fn shows_flaws64(lanes: [u64; 8], pairs: Pairs, start: Int, count: Int) -> Bool {
  (any k in 0..8 { lanes[k] != 0 }) or every at in start..start + count { not pairs.is_flaw(at) }
}

spec fn shows_flaws32(lanes: [u32; 16], pairs: Pairs, start: Int, count: Int) -> Bool {
  (any k in 0..16 { lanes[k] != 0 }) or every at in start..start + count { not pairs.is_flaw(at) }
}

proof fn shows_next_flaw64(lanes: [u64; 8], pairs: Pairs, start: Int, at: Int) {
  spec lane = lanes[at % 8] | unmeasured64(pairs, start + at)

  require pairs.kind is :float64, is_direct(pairs), at >= 0

  claim if lanes[at % 8] != 0 or pairs.is_flaw(start + at) { lane != 0 }

  prove if pairs.is_flaw(start + at) { unmeasured64(pairs, start + at) != 0 } by {
    model.same_bits_pass(:float64, pairs.was_at(start + at), pairs.tolerance)
  }
}

proof fn shows_next_flaw32(lanes: [u32; 16], pairs: Pairs, start: Int, at: Int) {
  spec lane = lanes[at % 16] | unmeasured32(pairs, start + at)

  require pairs.kind is :float32, is_direct(pairs), at >= 0

  claim if lanes[at % 16] != 0 or pairs.is_flaw(start + at) { lane != 0 }

  prove if pairs.is_flaw(start + at) { unmeasured32(pairs, start + at) != 0 } by {
    model.same_bits_pass(:float32, pairs.was_at(start + at), pairs.tolerance)
  }
}

proof fn measures64(pairs: Pairs, at: Int) {
  spec error = error64(pairs, at)

  require pairs.kind is :float64, is_direct(pairs), 0 <= at < pairs.size()

  claim error > F64.max_value()
    or is_far(pairs, at)
      == (is_many_ulps(pairs, at)
        and exceeds(error, F64.from_bits(pairs.was_at(at)), pairs.tolerance))

  unfold model.is_mismatch(:float64, pairs.was_at(at), pairs.now_at(at), pairs.tolerance)
}

proof fn measures32(pairs: Pairs, at: Int) {
  spec old_value = model.value_of(:float32, pairs.was_at(at))
  spec error = (F64(value32(pairs, at)) - old_value).abs()

  require pairs.kind is :float32, is_direct(pairs), 0 <= at < pairs.size()

  claim is_far(pairs, at)
    == (is_many_ulps(pairs, at) and exceeds(error, old_value, pairs.tolerance))

  unfold model.is_mismatch(:float32, pairs.was_at(at), pairs.now_at(at), pairs.tolerance)
}

proof fn unchanged_block_passes(pairs: Pairs, block: Int) {
  spec bytes = block_size * pairs.kind.width
  spec is_skipped = pairs.was[block * bytes..][..bytes] == pairs.now[block * bytes..][..bytes]

  require pairs.was.size == pairs.now.size, 0 <= block, (block + 1) * bytes <= pairs.was.size
  require is_direct(pairs)

  claim if is_skipped { has_no_flaw(pairs, block) and marks_far(0, pairs, block) }

  prove every at in block_size * block..block_size * (block + 1) {
    not is_skipped or not pairs.is_mismatch(at)
  }
}

pub spec fn prediction(kind: Kind, was: u64, now: u64, missing: F64, rescale: Rescale) -> u64 {
  if model.are_numbers(kind, was, now, missing) {
    model.rescaled(kind, was, rescale) else was
  } else {
    was
  }
}
