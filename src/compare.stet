// Compares two whole arrays, a chunk at a time, on all cores.
part proofs/compare

import ./findings { Findings }
import ./grid { Grid, volume }
import ./horizon { horizon_of }
import ./mask { Mask }
import ./model { Pairs }
import ./numbers { Errors, Kind, Number }
import ./same_bytes { are_same_bytes, changed_blocks, lists_changes }
import ./sample { pick_samples, sample_tiles }
import ./scan { Scan, block_size, scan }
import ./spread { Spread, locate }
import ./stored { Stored, common_kind, convert, is_native, is_ready }
import ./survey { survey }
import ./tiles { reversed_position }
import ./tolerance { Tolerance }

// How the work is cut up. Tests use small sizes, to reach every case with small arrays.
pub data Sizes {
  cores: Size,  // how many share the array
  // A chunk of each array fits in a core's cache, so it's still there when it's compared. Samples
  // are picked by chunk, so another size could change which explanation is found.
  values_per_chunk: Size = 1 << 15,
  // An array up to this size is read once, and stays in memory while it's explained.
  max_held_bytes: Size = 1 << 19,
  // A core takes at most this many chunks at a time.
  max_chunks_per_part: Size = 32,
  // Larger tiles need fewer reads, but fall out of the cache.
  max_tile_bytes: Size = 1 << 23,
  // Tracing measures at most this many steps at a time, since there may be one for every value.
  max_window_steps: Size = 1 << 14,
}

// The old and new versions of an array, ready to be read side by side.
pub type Pairing {
  pub readonly was: Stored,
  pub readonly now: Stored,
  pub readonly kind: Kind,
  pub readonly grid: Grid,
  pub readonly tolerance: Tolerance,
  // the new file stores its axes in the reverse of the grid's order
  pub readonly is_transposed: Bool,
  pub readonly sizes: Sizes,
}
  claim stored.fits_in(@was.header.element, @kind), stored.fits_in(@now.header.element, @kind)
  // The two have one shape, and the grid has a cell for each of their values.
  claim @was.header.shape == @now.header.shape
  claim @grid.cells() == volume(@was.header.shape, 0, @was.header.shape.size)

pub type Incomparable = shape | element

pub fn pair(take was: Stored, take now: Stored, tolerance: Tolerance, sizes: Sizes) -> Pairing {
  if was.header.shape != now.header.shape { fail Incomparable.shape }
  kind = common_kind(was.header.element, now.header.element) else fail Incomparable.element

  // With only one axis longer than 1, the two storage orders are the same.
  grid = was.grid().with_time(tolerance.time)
  is_transposed = was.header.is_fortran_order != now.header.is_fortran_order
    and was.header.shape.count(length => length > 1) > 1
    and grid.size() > 0

  if was.data_size() <= sizes.max_held_bytes { was.hold() }
  if now.data_size() <= sizes.max_held_bytes { now.hold() }
  Pairing { was, now, kind, grid, tolerance, is_transposed, sizes }
}

pub fn Pairing.was_at(self, position: Size) -> Number {
  @was.number_at(position, @kind, @tolerance.missing)
}

pub fn Pairing.now_at(self, position: Size) -> Number {
  stored_at = if @is_transposed { reversed_position(@grid, position) } else { position }
  @now.number_at(stored_at, @kind, @tolerance.missing)
}

// The same `count` values of both arrays, from position `start`, as they're stored.
pub data Chunk { start: Size, count: Size, was: [u8], now: [u8] }

// Stored values of the two arrays, as the plain version takes them.
pub spec fn Pairing.pairs(self, was: [u8], now: [u8]) -> Pairs {
  Pairs {
    kind: @kind,
    was,
    now,
    tolerance: @tolerance,
    stored_as: (@was.header.element, @now.header.element),
  }
}

// The same for a chunk, whose place in the array says which of its pairs are free to drift.
pub spec fn Pairing.pairs_in(self, chunk: Chunk) -> Pairs {
  Pairs { ..@pairs(chunk.was, chunk.now), placed: (@grid, chunk.start) }
}

// Whether each has `count` whole values.
pub fn Pairing.have_values(self, was: [u8], now: [u8], count: Int) -> Bool {
  was.size == count * @was.header.element.width and now.size == count * @now.header.element.width
}

// Whether it's too large to stay in a core's cache between one pass and the next.
pub fn Pairing.is_large(self) -> Bool { @was.data_size() > 8 * @sizes.max_held_bytes }

// Whether it's plain from the bytes that no value differs.
pub fn Pairing.are_identical(self, was: [u8], now: [u8]) -> Bool {
  claim if result { @pairs(was, now).are_all_within() }

  @was.header.element == @now.header.element and are_same_bytes(was, now)
}

// Calls `f` with stored values of the two arrays, converted to the kind that they're compared in.
pub fn Pairing.converted<R: Owned>(self, was: [u8], now: [u8], f: fn([u8], [u8]) -> R) -> R {
  (from, to, missing) = (@was.header.element, @now.header.element, @tolerance.missing)
  match (is_ready(was, from, @kind, missing), is_ready(now, to, @kind, missing)) {
    (true, true) => f(was, now)
    (true, false) => f(was, convert(now, to, @kind, missing))
    (false, true) => f(convert(was, from, @kind, missing), now)
    (false, false) => f(convert(was, from, @kind, missing), convert(now, to, @kind, missing))
  }
}

// Like `scan`, but drift after the horizon is no mismatch.
pub fn Pairing.scan_chunk(self, chunk: Chunk) -> Scan? {
  spec pairs = @pairs_in(chunk)
  proved require @have_values(chunk.was, chunk.now, chunk.count)
  claim if result is some(found) { found.is_plain(pairs) }
  claim if result is none { pairs.are_all_within() }

  var found = try @scan(chunk.was, chunk.now)
  @allow_drift(edit found, chunk)
  found
}

pub fn Pairing.allow_drift(self, edit found: Scan, chunk: Chunk) {
  claim found.has_drifted(old found, at => at < chunk.count and @pairs_in(chunk).is_drifting(at))

  horizon = horizon_of(@grid, @tolerance) else return
  horizon.allow_drift(edit found, chunk.start, chunk.count)
}

// Compares stored values by the bounds alone. Returns none if their bytes are the same.
pub fn Pairing.scan(self, was: [u8], now: [u8]) -> Scan? {
  spec pairs = @pairs(was, now)
  proved require @have_values(was, now, pairs.size())

  // Whatever it skips or converts, it marks just the pairs that the plain version does.
  claim if result is some(found) { found.is_plain(pairs) }
  claim if result is none { pairs.are_all_within() }

  if @are_identical(was, now) { return none }

  // The loops for floats skip unchanged blocks themselves.
  element = @was.header.element
  if element == @now.header.element and not (@kind.is_float and is_native(element, @kind)) {
    block_bytes = block_size * element.width
    blocks = changed_blocks(was, now, block_bytes)
    if 2 * blocks.size * block_bytes <= was.size { return @scan_blocks(was, now, blocks) }
  }

  @scan_all(was, now)
}

fn Pairing.scan_all(self, was: [u8], now: [u8]) -> Scan {
  spec pairs = @pairs(was, now)
  proved require @have_values(was, now, pairs.size())
  claim result.is_plain(pairs)

  @converted(was, now, (a, b) => scan(@kind, a, b, @tolerance))
}

// Converts and compares just these blocks, of values that are stored alike.
fn Pairing.scan_blocks(self, was: [u8], now: [u8], blocks: [Size]) -> Scan {
  spec pairs = @pairs(was, now)
  proved require @was.header.element == @now.header.element, @have_values(was, now, pairs.size())
  proved require lists_changes(blocks, was, now, block_size * @was.header.element.width)
  claim result.is_plain(pairs)

  width = @was.header.element.width
  var from = List<u8>(), to = List<u8>()
  for done, block in blocks {
    invariant is_packed(from, was, blocks[..done], width), is_packed(to, now, blocks[..done], width)

    from.extend(was.chunk_up_to(block, block_size * width))
    to.extend(now.chunk_up_to(block, block_size * width))
  }

  proof packing_keeps_findings(pairs, @pairs(from, to), blocks)
  packed = @scan_all(from, to)
  var found = Scan {
    ..Scan.clean(was.size / width),
    differing: packed.differing,
    largest: packed.largest,
  }

  for i, block in blocks {
    invariant is_unpacked(found.mismatches, packed.mismatches, blocks[..i])
    invariant is_unpacked(found.flaws, packed.flaws, blocks[..i])
    invariant is_unpacked(found.became_invalid, packed.became_invalid, blocks[..i])

    found.mismatches.words[block] = packed.mismatches.words[i]
    found.flaws.words[block] = packed.flaws.words[i]
    found.became_invalid.words[block] = packed.became_invalid.words[i]
  }

  proof unpacking_is_plain(found, packed, pairs, @pairs(from, to), blocks)
  found
}

pub fn Pairing.compare(self) -> Findings {
  claim if succeeds { result.compared == @grid.cells() }

  var found = survey(
    self,
    Findings {},
    (edit total, chunk, edit _) => @compare_chunk(edit total, chunk),
    Findings.append,
  )
  @check_whole(found)
  sample_tiles(self, edit found)
  found
}

// It's proved that the chunks leave out no value, so this count also shows that none came twice.
pub fn Pairing.check_whole(self, found: Findings) {
  claim found.compared == @grid.cells()

  if found.compared != @grid.size() { panic("each value is compared once") }
}

pub fn Pairing.compare_chunk(self, edit total: Findings, chunk: Chunk) {
  require @have_values(chunk.was, chunk.now, chunk.count)

  // The counts and the first positions are the plain version's, whatever order chunks come in.
  spec pairs = @pairs_in(chunk)
  claim total.adds_mismatches(old total, pairs, chunk.start)
  claim total.adds_invalid(old total, pairs, chunk.start)
  claim total.compared == old total.compared + chunk.count

  // No number that became invalid goes unreported, even after the horizon.
  claim every at in 0..chunk.count {
    if pairs.became_invalid(at) { total.mismatches is not none }
  }

  // Only two numbers can differ without that being reported, at any step.
  claim every at in 0..chunk.count {
    if pairs.differ(at) and total.mismatches is none { pairs.is_measured(at) }
  }

  // A horizon hides nothing that comes before it.
  claim every at in 0..chunk.count {
    if @pairs(chunk.was, chunk.now).is_mismatch(at) and not pairs.is_drifting(at) {
      total.mismatches is some(spread) and spread.first <= chunk.start + at
    }
  }

  // Damage that covers what it reports covers every mismatch.
  claim every position: Int {
    if (old total).covers(@grid, position) or pairs.is_mismatch(position - chunk.start) {
      total.covers(@grid, position)
    }
  }

  prove pairs.size() == chunk.count
  proof invalid_is_mismatch(pairs)
  total.compared += chunk.count
  scanned = @scan_chunk(chunk) else return
  proof counts_agree(scanned, pairs)
  total.add(@grid, chunk, scanned)

  // These two make the proof of the first invalid position quicker and steadier.
  prove if scanned.became_invalid.first() is some(first) { pairs.became_invalid(first) }
  prove every at in 0..(scanned.became_invalid.first() else chunk.count) {
    not pairs.became_invalid(at)
  }

  if scanned.mismatches.first() is none { return }
  if not @is_transposed {
    total.samples.extend(pick_samples(self, scanned.mismatches, chunk.start, chunk.start))
  } else {
    total.unsampled.push((chunk.start, scanned.mismatches))
  }
}
