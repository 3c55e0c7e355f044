// The vector loop, which compares one chunk of an old array with the same chunk of the new one.
part proofs/scan

import ./float_lanes { larger, predict_floats, scan_floats }
import ./mask { Mask }
import ./model { Pairs }
import ./numbers { Errors, Kind, Number }
import ./rescale { Rescale }
import ./tolerance { Tolerance, is_same }

pub data Scan {
  differing: Int = 0,           // pairs that aren't the same, whether or not they pass
  largest: Errors = Errors {},  // among pairs of valid numbers
  mismatches: Mask,
  flaws: Mask,  // the changes to or from a NaN, an infinity or a missing value
  became_invalid: Mask,
}

// Whether each mask has a word for each block of `size` values.
pub spec fn Scan.has_room_for(self, size: Int) -> Bool {
  @mismatches.words.size == size.ceil_div(block_size)
    and @flaws.words.size == size.ceil_div(block_size)
    and @became_invalid.words.size == size.ceil_div(block_size)
}

// Whether its masks have just the plain version's findings among the first `done` values.
pub spec fn Scan.is_plain_up_to(self, done: Int, pairs: Pairs) -> Bool {
  end = block_size * @mismatches.words.size
  @has_room_for(pairs.size())
    and (every at in 0..end { @mismatches.has(at) == (at < done and pairs.is_mismatch(at)) })
    and (every at in 0..end { @flaws.has(at) == (at < done and pairs.is_flaw(at)) })
    and (every at in 0..end {
      @became_invalid.has(at) == (at < done and pairs.became_invalid(at))
    })
}

pub spec fn Scan.is_plain(self, pairs: Pairs) -> Bool { @is_plain_up_to(pairs.size(), pairs) }

// Whether it's `before`, except that a pair that's drifting is a mismatch just if it's a flaw.
pub spec fn Scan.has_drifted(self, before: Scan, is_drifting: fn(Int) -> Bool) -> Bool {
  identical(self, Scan { ..before, mismatches: @mismatches })
    and @mismatches.words.size == before.mismatches.words.size
    and every at in 0..block_size * @mismatches.words.size {
      @mismatches.has(at)
        == if is_drifting(at) { before.flaws.has(at) } else { before.mismatches.has(at) }
    }
}

const lanes = 8
pub const block_size = 64  // A block's values fill one word of a mask.

// Compares little-endian values of one kind.
pub fn scan(kind: Kind, was: [u8], now: [u8], given: Tolerance) -> Scan {
  require was.size == now.size, was.size % kind.width == 0

  // It marks just the pairs that the plain version does, whichever loop they go through.
  claim result.is_plain(Pairs { kind, was, now, tolerance: given })

  tolerance = given.for_kind(kind)
  proof for_kind_changes_no_rule(kind, given)
  if kind.is_float {
    var found = scan_floats(kind, was, now, tolerance)
    if found.largest.absolute.is_finite() {
      found.add_last(kind, was, now, tolerance, none)
      return found
    }
  }

  // Integers come here, and so do doubles with a difference that overflows.
  scan_vectors(kind, was, now, tolerance, none)
}

// Compares the new values with what `rescale` predicts from the old.
pub fn scan_rescaled(
  kind: Kind,
  was: [u8],
  now: [u8],
  given: Tolerance,
  rescale: Rescale,
  edit scratch: List<u8>,
) -> Scan {
  require was.size == now.size, was.size % kind.width == 0

  claim result.is_plain(Pairs { kind, was, now, tolerance: rescale.tightened(given), rescale })

  proof for_kind_changes_no_rule(kind, rescale.tightened(given))
  tolerance = rescale.tightened(given.for_kind(kind))
  if not kind.is_float { return scan_vectors(kind, was, now, tolerance, rescale) }
  scratch.grow_to(was.size, 0)
  predict_floats(kind, was, now, tolerance.missing, rescale, edit scratch[..was.size])
  scan(kind, scratch[..was.size], now, tolerance)
}

pub fn Scan.clean(size: Size) -> Scan {
  claim result.has_room_for(size)
  claim every word in result.mismatches.words { word == 0 }
  claim every word in result.flaws.words { word == 0 }
  claim every word in result.became_invalid.words { word == 0 }

  Scan {
    mismatches: Mask.none_of(size),
    flaws: Mask.none_of(size),
    became_invalid: Mask.none_of(size),
  }
}

// Each arm passes literals, and so gets a loop that's compiled for that case alone.
simd fn scan_vectors(
  kind: Kind,
  was: [u8],
  now: [u8],
  tolerance: Tolerance,
  rescale: Rescale?,
) -> Scan {
  spec pairs = Pairs { kind, was, now, tolerance, rescale }
  proved require are_ready(pairs)
  claim result.is_plain(pairs)

  match (kind, rescale) {
    (:float64, none) => scan_as(:float64, was, now, tolerance, none)
    (:int64, none) => scan_as(:int64, was, now, tolerance, none)
    (:uint64, none) => scan_as(:uint64, was, now, tolerance, none)
    (:int64, some(line)) => scan_as(:int64, was, now, tolerance, some(line))
    (:uint64, some(line)) => scan_as(:uint64, was, now, tolerance, some(line))
    (:float32, _) | (:float64, some(_)) => panic("these have loops of their own")
  }
}

pub data Pair {
  differs: Bool = false,
  is_mismatch: Bool = false,
  is_flaw: Bool = false,
  became_invalid: Bool = false,
  errors: Errors = Errors {},
}

// Stands for an integer that was rescaled out of range. It matches nothing, but is free to drift.
const unrepresentable = Number { value: F64.nan(), rank: 0 }

// Judges one pair, in a vector lane or alone. `tolerance` has been through `for_kind`.
pub inline fn judge(
  kind: Kind,
  was: Number,
  now: Number,
  tolerance: Tolerance,
  rescale: Rescale?,
) -> Pair {
  // Rescaling can't excuse a number that became invalid, even by predicting an overflow. This
  // also covers the guesses that are tried on floats, which `judges_rescaled` leaves out.
  claim if was.value.is_finite() and was.value != tolerance.missing {
    if not now.value.is_finite() or now.value == tolerance.missing {
      result.is_mismatch and result.became_invalid
    }
  }

  are_valid = tolerance.is_valid(was) & tolerance.is_valid(now)
  var expected = was, is_out_of_range = false
  if rescale is some(line) {
    predicted = line.predict(kind, was)
    expected = if are_valid { predicted else unrepresentable } else { was }
    is_out_of_range = are_valid & (predicted is none)

    // Integers are rescaled one at a time, and a right guess predicts nearly all of them.
    if are_valid and is_same(expected, now) { return Pair {} }
  }

  is_measured = tolerance.is_valid(expected) & tolerance.is_valid(now)
  (differs, errors) = (not is_same(expected, now), kind.errors(expected, now))
  Pair {
    differs,
    is_mismatch: not tolerance.passes(expected, now, errors),
    is_flaw: differs & (not (is_measured | is_out_of_range)),
    became_invalid: tolerance.is_valid(was) & (not tolerance.is_valid(now)),
    errors: if is_measured { errors } else { Errors {} },
  }
}

inline fn scan_as(
  kind: Kind,
  was: [u8],
  now: [u8],
  tolerance: Tolerance,
  rescale: Rescale?,
) -> Scan {
  spec pairs = Pairs { kind, was, now, tolerance, rescale }
  proved require are_ready(pairs)
  claim result.is_plain(pairs)

  size = was.size / kind.width
  block_bytes = block_size * kind.width
  var found = Scan.clean(size)

  // Each lane keeps totals of its own, which are joined after the loop.
  var absolute = [0.0; lanes], relative = [0.0; lanes], ulps = [u64(0); lanes]
  var differing = [0; lanes]
  for block in 0..size / block_size {
    invariant found.is_plain_up_to(block_size * block, pairs)

    was_block = was[block * block_bytes..][..block_bytes]
    now_block = now[block * block_bytes..][..block_bytes]
    var mismatches: u64 = 0, flaws: u64 = 0, became_invalid: u64 = 0
    for row in 0..block_size / lanes {
      invariant has_mismatches(mismatches, pairs, block_size * block, row * lanes)
      invariant has_flaws(flaws, pairs, block_size * block, row * lanes)
      invariant has_invalid(became_invalid, pairs, block_size * block, row * lanes)

      spec start = block_size * block + row * lanes
      var row_mismatches: u64 = 0, row_flaws: u64 = 0, row_invalid: u64 = 0
      for k in 0..lanes {
        invariant has_mismatches(row_mismatches, pairs, start, k)
        invariant has_flaws(row_flaws, pairs, start, k)
        invariant has_invalid(row_invalid, pairs, start, k)

        at = row * lanes + k
        pair = judge(kind, kind.load(was_block, at), kind.load(now_block, at), tolerance, rescale)
        proof loads_from_block(pairs, block, at)
        proof judges_rescaled(
          kind,
          pairs.was_at(start + k),
          pairs.now_at(start + k),
          tolerance,
          rescale,
        )
        proof set_bit_if(row_mismatches, k, pair.is_mismatch)
        row_mismatches |= if pair.is_mismatch { u64(1) << k } else { 0 }
        row_flaws |= if pair.is_flaw { u64(1) << k } else { 0 }
        row_invalid |= if pair.became_invalid { u64(1) << k } else { 0 }
        absolute[k] = larger(absolute[k], pair.errors.absolute)
        relative[k] = larger(relative[k], pair.errors.relative)
        ulps[k] = max(ulps[k], pair.errors.ulps)
        differing[k] = differing[k] +% Int(pair.differs)  // It can't wrap, as it's at most `size`.
      }

      proof adds_row(mismatches, row_mismatches, row * lanes)
      mismatches |= row_mismatches <<% (row * lanes)
      flaws |= row_flaws <<% (row * lanes)
      became_invalid |= row_invalid <<% (row * lanes)
    }

    found.mismatches.words[block] = mismatches
    found.flaws.words[block] = flaws
    found.became_invalid.words[block] = became_invalid
  }

  for k in 0..lanes {
    found.differing += differing[k]
    found.largest =
      found.largest.worst(Errors { absolute: absolute[k], relative: relative[k], ulps: ulps[k] })
  }

  found.add_last(kind, was, now, tolerance, rescale)
  found
}

// Adds the values after the last whole block.
fn Scan.add_last(
  edit self,
  kind: Kind,
  was: [u8],
  now: [u8],
  tolerance: Tolerance,
  rescale: Rescale?,
) {
  spec pairs = Pairs { kind, was, now, tolerance, rescale }
  proved require are_ready(pairs), @is_plain_up_to(in_blocks(pairs), pairs)
  claim @is_plain(pairs)

  size = was.size / kind.width
  for at in size - size % block_size..size {
    invariant @is_plain_up_to(at, pairs)

    proof judges_rescaled(kind, pairs.was_at(at), pairs.now_at(at), tolerance, rescale)
    @add(at, judge(kind, kind.load(was, at), kind.load(now, at), tolerance, rescale))
  }
}

fn Scan.add(edit self, at: Size, pair: Pair) {
  @differing += Int(pair.differs)
  @largest = @largest.worst(pair.errors)
  if pair.is_mismatch { @mismatches.add(at) }
  if pair.is_flaw { @flaws.add(at) }
  if pair.became_invalid { @became_invalid.add(at) }
}
