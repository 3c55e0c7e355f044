// Compares the values of a pairing: the whole array, one chunk, and the bytes in it that changed.
part proofs/compare

import ./findings { Findings }
import ./mask { Mask }
import ./model { Pairs }
import ./pairing { Chunk, Pairing }
import ./same_bytes { changed_blocks, lists_changes }
import ./sample { pick_samples, sample_tiles }
import ./scan { Scan, block_size, scan }
import ./stored { is_native }
import ./survey { survey }

pub fn compare(pairing: Pairing) -> Findings {
  claim if succeeds { result.compared == pairing.grid.cells() }

  var found = survey(
    pairing,
    Findings {},
    (edit total, chunk, edit _) => compare_chunk(pairing, edit total, chunk),
    Findings.append,
  )
  check_whole(pairing, found)
  sample_tiles(pairing, edit found)
  found
}

// It's proved that the chunks leave out no value, so this count also shows that none came twice.
pub fn check_whole(pairing: Pairing, found: Findings) {
  claim found.compared == pairing.grid.cells()

  if found.compared != pairing.grid.size() { panic("each value is compared once") }
}

pub fn compare_chunk(pairing: Pairing, edit total: Findings, chunk: Chunk) {
  require pairing.have_values(chunk.was, chunk.now, chunk.count)

  // The counts and the first positions are the plain version's, whatever order chunks come in.
  spec pairs = pairing.pairs_in(chunk)
  claim total.adds_mismatches(old total, pairs, chunk.start)
  claim total.adds_invalid(old total, pairs, chunk.start)
  claim total.compared == old total.compared + chunk.count

  // Only two numbers can differ without that being reported, at any step. So a number that became
  // invalid always is.
  claim every at in 0..chunk.count {
    if pairs.differ(at) and total.mismatches is none { pairs.is_measured(at) }
  }

  // A horizon hides nothing that comes before it.
  claim every at in 0..chunk.count {
    if pairing.pairs(chunk.was, chunk.now).is_mismatch(at) and not pairs.is_drifting(at) {
      total.mismatches is some(spread) and spread.first <= chunk.start + at
    }
  }

  // Damage that covers what it reports covers every mismatch.
  claim every position: Int {
    if (old total).covers(pairing.grid, position) or pairs.is_mismatch(position - chunk.start) {
      total.covers(pairing.grid, position)
    }
  }

  prove pairs.size() == chunk.count
  proof model.invalid_is_mismatch(pairs)  // This keeps the proof of `adds_invalid` quick.
  total.compared += chunk.count
  scanned = scan_chunk(pairing, chunk) else return
  proof counts_agree(scanned, pairs)
  total.add(pairing.grid, chunk, scanned)

  // These two make the proof of the first invalid position quicker and steadier.
  prove if scanned.became_invalid.first() is some(first) { pairs.became_invalid(first) }
  prove every at in 0..(scanned.became_invalid.first() else chunk.count) {
    not pairs.became_invalid(at)
  }

  if scanned.mismatches.first() is none { return }
  if not pairing.is_transposed {
    total.samples.extend(pick_samples(pairing, scanned.mismatches, chunk.start, chunk.start))
  } else {
    total.unsampled.push((chunk.start, scanned.mismatches))
  }
}

// Like `scan_stored`, but drift after the horizon is no mismatch.
pub fn scan_chunk(pairing: Pairing, chunk: Chunk) -> Scan? {
  spec pairs = pairing.pairs_in(chunk)
  proved require pairing.have_values(chunk.was, chunk.now, chunk.count)
  claim if result is some(found) { found.is_plain(pairs) }
  claim if result is none { pairs.are_all_within() }

  var found = try scan_stored(pairing, chunk.was, chunk.now)
  allow_drift(pairing, edit found, chunk)  // allow(slow-guard): it only loops over the axes
  found
}

pub fn allow_drift(pairing: Pairing, edit found: Scan, chunk: Chunk) {
  require pairing.grid.size() > 0

  claim found.has_drifted(
    old found,
    at => at < chunk.count and pairing.pairs_in(chunk).is_drifting(at),
  )

  horizon = pairing.horizon else return
  horizon.allow_drift(edit found, chunk.start, chunk.count)
}

// Compares stored values by the bounds alone. Returns none if their bytes are the same.
pub fn scan_stored(pairing: Pairing, was: [u8], now: [u8]) -> Scan? {
  spec pairs = pairing.pairs(was, now)
  proved require pairing.have_values(was, now, pairs.size())

  // Whatever it skips or converts, it marks just the pairs that the plain version does.
  claim if result is some(found) { found.is_plain(pairs) }
  claim if result is none { pairs.are_all_within() }

  if pairing.are_identical(was, now) { return none }

  // The loops for floats skip unchanged blocks themselves.
  element = pairing.was.header.element
  if element == pairing.now.header.element
      and not (pairing.kind.is_float and is_native(element, pairing.kind)) {
    block_bytes = block_size * element.width
    blocks = changed_blocks(was, now, block_bytes)
    if 2 * blocks.size * block_bytes <= was.size { return scan_blocks(pairing, was, now, blocks) }
  }

  scan_all(pairing, was, now)
}

fn scan_all(pairing: Pairing, was: [u8], now: [u8]) -> Scan {
  spec pairs = pairing.pairs(was, now)
  proved require pairing.have_values(was, now, pairs.size())
  claim result.is_plain(pairs)

  pairing.converted(was, now, (a, b) => scan(pairing.kind, a, b, pairing.tolerance))
}

// Converts and compares just these blocks, of values that are stored alike.
fn scan_blocks(pairing: Pairing, was: [u8], now: [u8], blocks: [Size]) -> Scan {
  spec pairs = pairing.pairs(was, now)
  proved require pairing.was.header.element == pairing.now.header.element,
    pairing.have_values(was, now, pairs.size())
  proved require lists_changes(blocks, was, now, block_size * pairing.was.header.element.width)
  claim result.is_plain(pairs)

  width = pairing.was.header.element.width
  var from = List<u8>(), to = List<u8>()
  for done, block in blocks {
    invariant is_packed(from, was, blocks[..done], width), is_packed(to, now, blocks[..done], width)

    from.extend(was.chunk_up_to(block, block_size * width))
    to.extend(now.chunk_up_to(block, block_size * width))
  }

  proof packing_keeps_findings(pairs, pairing.pairs(from, to), blocks)
  packed = scan_all(pairing, from, to)
  var found = Scan {
    ..Scan.clean(was.size / width),
    differing: packed.differing,
    largest: packed.largest,
  }

  for i, block in blocks {
    invariant is_unpacked(found.mismatches, packed.mismatches, blocks[..i])
    invariant is_unpacked(found.flaws, packed.flaws, blocks[..i])
    invariant is_unpacked(found.became_invalid, packed.became_invalid, blocks[..i])

    found.mismatches.words[block] = packed.mismatches.words[i]
    found.flaws.words[block] = packed.flaws.words[i]
    found.became_invalid.words[block] = packed.became_invalid.words[i]
  }

  proof unpacking_is_plain(found, packed, pairs, pairing.pairs(from, to), blocks)
  found
}
