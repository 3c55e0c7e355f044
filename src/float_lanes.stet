// The vector loops for floats, which most of a run's values go through. They find what `scan.judge`
// does, in fewer instructions: the main loop only measures pairs of valid numbers, and a block that
// has any other change gets a second look.
part proofs/float_lanes

import masks
import cpu/simd512
import ./model { Pairs }
import ./numbers { Errors, Kind }
import ./rescale { Line, Rescale }
import ./same_bytes { are_same_rows, has_any_bit }
import ./scan { Scan, adds_row, are_ready, block_size, has_flaws, has_invalid, in_blocks, judge }
import ./tolerance { Tolerance, float32_marker }

const magnitude32: u32 = 0x7fff_ffff
const magnitude64: u64 = 0x7fff_ffff_ffff_ffff
const infinity32: u32 = 0x7f80_0000
const infinity64: u64 = 0x7ff0_0000_0000_0000

// This is one instruction, unlike `max`, which has to look for a NaN. It ignores one in `b`.
pub inline fn larger(a: F64, b: F64) -> F64 {
  if b > a { b } else { a }
}

spec fn is_number32(bits: u32, missing: F32) -> Bool {
  F32.from_bits(bits).is_finite() and F32.from_bits(bits) != missing
}

spec fn is_number64(bits: u64, missing: F64) -> Bool {
  F64.from_bits(bits).is_finite() and F64.from_bits(bits) != missing
}

inline fn are_valid32(was: u32, now: u32, missing: F32) -> Bool {
  claim result == (is_number32(was, missing) and is_number32(now, missing))

  are_finite = max(was & magnitude32, now & magnitude32) < infinity32
  are_finite & (F32.from_bits(was) != missing) & (F32.from_bits(now) != missing)
}

inline fn are_valid64(was: u64, now: u64, missing: F64) -> Bool {
  claim result == (is_number64(was, missing) and is_number64(now, missing))

  are_finite = max(was & magnitude64, now & magnitude64) < infinity64
  are_finite & (F64.from_bits(was) != missing) & (F64.from_bits(now) != missing)
}

// Whether both are valid numbers, and not the same one.
inline fn is_measured32(was: u32, now: u32, missing: F32) -> Bool {
  // A number that became invalid never meets the bounds. It's left to `add_flaws`.
  claim if not is_number32(now, missing) { not result }

  are_valid32(was, now, missing) & (F32.from_bits(was) != F32.from_bits(now))
}

inline fn is_measured64(was: u64, now: u64, missing: F64) -> Bool {
  claim if not is_number64(now, missing) { not result }

  are_valid64(was, now, missing) & (F64.from_bits(was) != F64.from_bits(now))
}

inline fn ulps32(was: u32, now: u32) -> u32 {
  claim result == model.ulps_between(:float32, was, now)

  (a, b) = (was & magnitude32, now & magnitude32)
  if i32.wrap(was ^ now) < 0 { a + b } else { max(a, b) - min(a, b) }
}

inline fn ulps64(was: u64, now: u64) -> u64 {
  claim result == model.ulps_between(:float64, was, now)

  (a, b) = (was & magnitude64, now & magnitude64)
  if Int.wrap(was ^ now) < 0 { a + b } else { max(a, b) - min(a, b) }
}

// Scans the whole blocks. If a difference overflows, the largest absolute error is infinite, and
// the other findings can't be trusted.
pub fn scan_floats(kind: Kind, was: [u8], now: [u8], tolerance: Tolerance) -> Scan {
  require kind.is_float, was.size == now.size

  spec pairs = Pairs { kind, was, now, tolerance }
  proved require are_ready(pairs)
  claim if result.largest.absolute.is_finite() { result.is_plain_up_to(in_blocks(pairs), pairs) }

  size = was.size / kind.width
  var found = Scan.clean(size), has_unmeasured = List.filled(size / block_size, false)
  if kind is :float32 {
    measure32(was, now, tolerance, edit found, edit has_unmeasured)
  } else {
    measure64(was, now, tolerance, edit found, edit has_unmeasured)
  }

  add_flaws(kind, was, now, tolerance, edit found, has_unmeasured)
  found
}

// Adds the changes to or from an invalid value, in the blocks that may have some.
simd fn add_flaws(
  kind: Kind,
  was: [u8],
  now: [u8],
  tolerance: Tolerance,
  edit found: Scan,
  has_unmeasured: [Bool],
) {
  spec pairs = Pairs { kind, was, now, tolerance }
  proved require kind.is_float, are_ready(pairs), found.has_room_for(pairs.size())
  proved require every word in found.flaws.words { word == 0 }
  proved require every word in found.became_invalid.words { word == 0 }
  proved require has_unmeasured.size == pairs.size() / block_size,
    flags_flaws(has_unmeasured, pairs)
  claim identical(found.largest, old found.largest)
  claim if marks_far_up_to(has_unmeasured.size, old found.mismatches.words, pairs) {
    found.is_plain_up_to(in_blocks(pairs), pairs)
  }

  for block in 0..has_unmeasured.size {
    invariant has_added_flaws(found, old found, pairs, block_size * block)

    if not has_unmeasured[block] { continue }
    (flaws, became_invalid) = if kind is :float32 {
      flaws_in_block(:float32, was, now, tolerance, block)
    } else {
      flaws_in_block(:float64, was, now, tolerance, block)
    }

    found.differing += flaws.count_ones()
    found.mismatches.words[block] |= flaws
    found.flaws.words[block] = flaws
    found.became_invalid.words[block] = became_invalid
  }
}

inline fn flaws_in_block(
  kind: Kind,
  was: [u8],
  now: [u8],
  tolerance: Tolerance,
  block: Size,
) -> (u64, u64) {
  spec pairs = Pairs { kind, was, now, tolerance }
  proved require kind.is_float, are_ready(pairs)
  claim has_flaws(result.0, pairs, block_size * block, block_size)
  claim has_invalid(result.1, pairs, block_size * block, block_size)

  block_bytes = block_size * kind.width
  was_block = was[block * block_bytes..][..block_bytes]
  now_block = now[block * block_bytes..][..block_bytes]
  var flaws: u64 = 0, became_invalid: u64 = 0
  for row in 0..block_size / 8 {
    // The word has the flaws of the rows so far.
    invariant has_flaws(flaws, pairs, block_size * block, 8 * row)

    spec start = block_size * block + 8 * row
    var row_flaws: u64 = 0, row_invalid: u64 = 0
    for k in 0..8 {
      invariant has_flaws(row_flaws, pairs, start, k), has_invalid(row_invalid, pairs, start, k)

      at = 8 * row + k
      pair = judge(kind, kind.load(was_block, at), kind.load(now_block, at), tolerance, none)
      proof scan.loads_from_block(pairs, block, at)
      proof scan.judges_rescaled(
        kind,
        pairs.was_at(start + k),
        pairs.now_at(start + k),
        tolerance,
        none,
      )
      row_flaws |= if pair.is_flaw { u64(1) << k } else { 0 }
      row_invalid |= if pair.became_invalid { u64(1) << k } else { 0 }
    }

    flaws |= row_flaws <<% (8 * row)
    became_invalid |= row_invalid <<% (8 * row)
  }

  (flaws, became_invalid)
}

// The largest absolute and relative errors that each lane has seen.
type Largest { absolute: [F64; 8] = [0.0; 8], relative: [F64; 8] = [0.0; 8] }
  claim every k in 0..8 { @absolute[k] >= 0.0 }

spec fn Largest.has_overflowed(self) -> Bool {
  any k in 0..8 { @absolute[k] > F64.max_value() }
}

// Takes in a block's absolute errors, and marks those that are beyond both `abs` and `rel`. A NaN
// counts as no error. It's a step of its own since the processor can't look far enough ahead to
// overlap the divisions with all that leads up to them.
inline fn Largest.add_block(
  edit self,
  tolerance: Tolerance,
  old_value: fn(Int) -> F64,
  error_at: fn(Int) -> F64,
) -> u64 {
  claim every j in 0..64 {
    has_bit(result, j) == exceeds(error_at(j), old_value(j), tolerance)
  }

  claim @has_overflowed() or not (old self).has_overflowed()
  claim every j in 0..64 { @has_overflowed() or not (error_at(j) > F64.max_value()) }

  var large: u64 = 0
  for row in 0..block_size / 8 {
    invariant every j in 0..64 {
      has_bit(large, j) == (j < 8 * row and exceeds(error_at(j), old_value(j), tolerance))
    }

    invariant every j in 0..8 { @absolute[j] >= (old self).absolute[j] }
    invariant every j in 0..8 * row { not (error_at(j) > @absolute[j % 8]) }

    var in_row: u64 = 0
    for k in 0..8 {
      invariant every j in 0..64 {
        has_bit(in_row, j)
          == (j < k and exceeds(error_at(8 * row + j), old_value(8 * row + j), tolerance))
      }

      invariant every j in 0..8 { @absolute[j] >= (old self).absolute[j] }
      invariant every j in 0..8 * row + k { not (error_at(j) > @absolute[j % 8]) }

      error = error_at(8 * row + k)
      ratio = error / old_value(8 * row + k).abs()
      is_large = (error > tolerance.absolute) & (ratio > tolerance.relative)
      proof set_bit_if(in_row, k, is_large)
      in_row |= if is_large { u64(1) << k } else { 0 }
      @absolute[k] = larger(@absolute[k], error)
      @relative[k] = larger(@relative[k], ratio)
    }

    proof adds_row(large, in_row, 8 * row)
    large |= in_row <<% (8 * row)
  }

  large
}

inline fn Largest.with_ulps(self, ulps: u64) -> Errors {
  claim if @has_overflowed() { result.absolute > F64.max_value() }

  var errors = Errors { ulps }
  for k in 0..8 {
    invariant errors.absolute >= 0.0, every j in 0..k { errors.absolute >= @absolute[j] }

    errors.absolute = larger(errors.absolute, @absolute[k])
    errors.relative = larger(errors.relative, @relative[k])
  }

  errors
}

simd fn measure64(
  was: [u8],
  now: [u8],
  tolerance: Tolerance,
  edit found: Scan,
  edit has_unmeasured: [Bool],
) {
  require was.size == now.size

  spec pairs = Pairs { kind: :float64, was, now, tolerance }
  proved require is_blank(found, has_unmeasured, pairs)
  claim found.has_room_for(pairs.size())
  claim identical(found.flaws, old found.flaws),
    identical(found.became_invalid, old found.became_invalid)
  claim flags_flaws(has_unmeasured, pairs)
  claim if found.largest.absolute.is_finite() {
    marks_far_up_to(has_unmeasured.size, found.mismatches.words, pairs)
  }

  // Each lane keeps totals of its own, which are joined after the loop.
  var largest = Largest {}, ulps = [u64(0); 8], differing = [0; 8]
  for block in 0..was.size / 512 {
    // Every change to or from an invalid value is in a block that `add_flaws` will look at.
    invariant flags_flaws(has_unmeasured[..block], pairs)
    invariant largest.has_overflowed() or marks_far_up_to(block, found.mismatches.words, pairs)

    (was_block, now_block) = (was[512 * block..][..512], now[512 * block..][..512])
    proof unchanged_block_passes(pairs, block)
    if are_same_rows(was_block, now_block) { continue }

    spec start = block_size * block
    var many_ulps: u64 = 0, unmeasured = [u64(0); 8], errors = [0.0; block_size]
    for row in 0..block_size / 8 {
      invariant has_many_ulps(many_ulps, pairs, start, 8 * row)
      invariant has_errors(errors, pairs, start, 8 * row),
        shows_flaws64(unmeasured, pairs, start, 8 * row)

      var in_row: u64 = 0
      for k in 0..8 {
        invariant has_many_ulps(in_row, pairs, start + 8 * row, k)
        invariant shows_flaws64(unmeasured, pairs, start, 8 * row + k)

        at = 8 * row + k
        (a, b) = (was_block.load_le64(8 * at), now_block.load_le64(8 * at))
        is_measured = is_measured64(a, b, tolerance.missing)
        errors[at] = if is_measured { (F64.from_bits(b) - F64.from_bits(a)).abs() } else { 0.0 }
        distance = ulps64(a, b)
        proof shows_next_flaw64(unmeasured, pairs, start, at)
        in_row |= if distance > tolerance.ulps { u64(1) << k } else { 0 }
        unmeasured[k] |= if is_measured { 0 } else { a ^ b }
        ulps[k] = if is_measured { max(ulps[k], distance) } else { ulps[k] }
        differing[k] = differing[k] +% Int(is_measured)  // It can't wrap, as it counts values.
      }

      many_ulps |= in_row <<% (8 * row)
    }

    has_unmeasured[block] = has_any_bit(unmeasured)
    found.mismatches.words[block] = many_ulps & largest.add_block(
      tolerance,
      at => F64.from_bits(was_block.load_le64(8 * at)),
      at => errors[at],
    )

    prove every j in 0..64 {
      largest.has_overflowed()
        or has_bit(found.mismatches.words[block], j) == is_far(pairs, start + j)
    } by {
      measures64(pairs, start + j)
    }
  }

  var most_ulps: u64 = 0
  for k in 0..8 {
    found.differing += differing[k]
    most_ulps = max(most_ulps, ulps[k])
  }

  found.largest = largest.with_ulps(most_ulps)
}

const blocks_per_group = 16

// Only the absolute and relative errors need 64 bits. The values go to that step through memory, a
// group of blocks at a time, which is quicker than widening them from a register.
simd fn measure32(
  was: [u8],
  now: [u8],
  tolerance: Tolerance,
  edit found: Scan,
  edit has_unmeasured: [Bool],
) {
  require was.size == now.size, was.size <= 1 << 32

  spec pairs = Pairs { kind: :float32, was, now, tolerance }
  proved require is_blank(found, has_unmeasured, pairs)
  claim found.has_room_for(pairs.size())
  claim identical(found.flaws, old found.flaws),
    identical(found.became_invalid, old found.became_invalid)
  claim flags_flaws(has_unmeasured, pairs)
  claim marks_far_up_to(has_unmeasured.size, found.mismatches.words, pairs)

  blocks = was.size / 256
  missing = float32_marker(tolerance.missing)
  allowed_ulps = u32(min(tolerance.ulps, u32.max_value()))  // No two floats are further apart.
  var largest = Largest {}, ulps = [u32(0); 16], differing = [u32(0); 16]

  // The new values, except that a pair that isn't measured has its old one.
  var measured = [F32(0); blocks_per_group * block_size]
  for first in 0..blocks by blocks_per_group {
    // The groups before this one are finished.
    invariant found.has_room_for(pairs.size()),
      flags_flaws(has_unmeasured[..min(first, blocks)], pairs)

    // Their words mark just the numbers that are too far apart.
    invariant marks_far_up_to(min(first, blocks), found.mismatches.words, pairs)

    spec end = min(first + blocks_per_group, blocks)
    var changed_blocks: u64 = 0
    for slot in 0..min(blocks - first, blocks_per_group) {
      invariant found.has_room_for(pairs.size()), flags_flaws(has_unmeasured[..first + slot], pairs)
      invariant is_under_way(first, first + slot, changed_blocks, found.mismatches.words, pairs)

      // The next loop finds the values of each changed block in `measured`.
      invariant has_values(measured, pairs, first, changed_blocks)

      block = first + slot
      (was_block, now_block) = (was[256 * block..][..256], now[256 * block..][..256])
      proof unchanged_block_passes(pairs, block)
      if are_same_rows(was_block, now_block) { continue }

      spec (start, before) = (block_size * block, measured)
      var many_ulps: u64 = 0, unmeasured = [u32(0); 16]
      for row in 0..block_size / 16 {
        invariant has_many_ulps(many_ulps, pairs, start, 16 * row)
        invariant has_filled(measured, before, pairs, first, slot, 16 * row)
        invariant shows_flaws32(unmeasured, pairs, start, 16 * row)

        var in_row: u64 = 0
        for k in 0..16 {
          invariant has_many_ulps(in_row, pairs, start + 16 * row, k)
          invariant shows_flaws32(unmeasured, pairs, start, 16 * row + k)

          at = 16 * row + k
          (a, b) = (was_block.load_le32(4 * at), now_block.load_le32(4 * at))
          is_measured = is_measured32(a, b, missing)
          measured[slot * block_size + at] = F32.from_bits(if is_measured { b } else { a })
          distance = ulps32(a, b)
          proof shows_next_flaw32(unmeasured, pairs, start, at)
          in_row |= if distance > allowed_ulps { u64(1) << k } else { 0 }
          unmeasured[k] |= if is_measured { 0 } else { a ^ b }
          ulps[k] = if is_measured { max(ulps[k], distance) } else { ulps[k] }
          differing[k] = differing[k] +% u32(is_measured)  // It can't wrap, as it counts values.
        }

        many_ulps |= in_row <<% (16 * row)
      }

      has_unmeasured[block] = masks.bitmask_x16(k => unmeasured[k] != 0) != 0
      found.mismatches.words[block] = many_ulps
      changed_blocks |= u64(1) << slot
    }

    while changed_blocks != 0 {
      invariant found.has_room_for(pairs.size()), has_values(measured, pairs, first, changed_blocks)
      invariant is_under_way(first, end, changed_blocks, found.mismatches.words, pairs)

      slot = masks.first_set_bit(changed_blocks)
      changed_blocks = masks.clear_first_set_bit(changed_blocks)
      was_block = was[256 * (first + slot)..][..256]
      values = measured[slot * block_size..][..block_size]
      spec (start, many_ulps) = (block_size * (first + slot), found.mismatches.words[first + slot])
      prove has_many_ulps(many_ulps, pairs, start, block_size)
      prove every j in 0..64 { identical(values[j], value32(pairs, start + j)) }
      found.mismatches.words[first + slot] &= largest.add_block(
        tolerance,
        at => widened(was_block, at),
        at => (F64(values[at]) - widened(was_block, at)).abs(),
      )

      prove every j in 0..64 {
        has_bit(found.mismatches.words[first + slot], j) == is_far(pairs, start + j)
      } by {
        scan.loads_from_block(pairs, first + slot, j)
        prove identical(widened(was_block, j), model.value_of(:float32, pairs.was_at(start + j)))
        measures32(pairs, start + j)
      }
    }
  }

  var most_ulps: u32 = 0
  for k in 0..16 {
    found.differing += differing[k]
    most_ulps = max(most_ulps, ulps[k])
  }

  found.largest = largest.with_ulps(most_ulps)
}

inline fn widened(bytes: [u8], at: Int) -> F64 { F64(F32.from_bits(bytes.load_le32(4 * at))) }

// Rescales each old value, unless either of the pair is invalid.
pub simd fn predict_floats(
  kind: Kind,
  was: [u8],
  now: [u8],
  missing: F64,
  rescale: Rescale,
  edit predicted: [u8],
) {
  require was.size == now.size, predicted.size == was.size

  proved require kind.is_float
  claim every at in 0..was.size / kind.width {
    model.bits_at(kind, predicted, at) == prediction(
      kind,
      model.bits_at(kind, was, at),
      model.bits_at(kind, now, at),
      missing,
      rescale,
    )
  }

  simd512.enable()
  line = rescale.line()
  if kind is :float32 {
    marker = float32_marker(missing)
    for i in 0..was.size / 4 {
      invariant every j in 0..i {
        predicted.load_le32(4 * j)
          == predict32(was.load_le32(4 * j), now.load_le32(4 * j), marker, line)
      }

      predicted.store_le32(
        4 * i,
        predict32(was.load_le32(4 * i), now.load_le32(4 * i), marker, line),
      )
    }
  } else {
    for i in 0..was.size / 8 {
      invariant every j in 0..i {
        predicted.load_le64(8 * j)
          == predict64(was.load_le64(8 * j), now.load_le64(8 * j), missing, line)
      }

      predicted.store_le64(
        8 * i,
        predict64(was.load_le64(8 * i), now.load_le64(8 * i), missing, line),
      )
    }
  }
}

inline fn predict32(was: u32, now: u32, missing: F32, line: Line) -> u32 {
  // Rescaling can't excuse a number that became invalid, even by predicting an overflow.
  claim if not is_number32(now, missing) { result == was }

  rescaled = F32(line.apply(F64(F32.from_bits(was)))).bits()
  if are_valid32(was, now, missing) { rescaled } else { was }
}

inline fn predict64(was: u64, now: u64, missing: F64, line: Line) -> u64 {
  claim if not is_number64(now, missing) { result == was }

  rescaled = line.apply(F64.from_bits(was)).bits()
  if are_valid64(was, now, missing) { rescaled } else { was }
}
