part of compare

spec fn are_stored_alike(pairs: Pairs) -> Bool {
  pairs.rescale is none
    and pairs.placed is none
    and pairs.stored_as is some((from, to))
    and from == to
}

spec fn width_of(pairs: Pairs) -> Int {
  if pairs.stored_as is some((from, _)) { from.width } else { 1 }
}

// Whether `packed` is these blocks of `whole`, end to end.
spec fn is_packed(packed: [u8], whole: [u8], blocks: [Size], width: Int) -> Bool {
  bytes = block_size * width
  width is 1 | 2 | 4 | 8
    and packed.size
      == (if blocks.last() is some(last) {
        (blocks.size - 1) * bytes + min(bytes, whole.size - last * bytes)
      } else {
        0
      })
    and every i, block in blocks {
      every j in 0..block_size {
        model.bytes_at(packed, width, block_size * i + j)
          == model.bytes_at(whole, width, block_size * block + j)
      }
    }
}

// Whether each packed block has the findings of the block that it came from, and no other has any.
spec fn has_findings_of(packed: Pairs, pairs: Pairs, blocks: [Size]) -> Bool {
  packed.size().ceil_div(block_size) == blocks.size
    and (every i, block in blocks {
      every j in 0..block_size {
        packed.is_mismatch(block_size * i + j) == pairs.is_mismatch(block_size * block + j)
          and packed.is_flaw(block_size * i + j) == pairs.is_flaw(block_size * block + j)
          and packed.became_invalid(block_size * i + j)
            == pairs.became_invalid(block_size * block + j)
      }
    })
    and every at in 0..pairs.size() {
      blocks.has(at / block_size)
        or not (pairs.is_mismatch(at) or pairs.is_flaw(at) or pairs.became_invalid(at))
    }
}

proof fn packing_keeps_findings(pairs: Pairs, packed: Pairs, blocks: [Size]) {
  spec width = width_of(pairs)

  require are_stored_alike(pairs),
    identical(packed, Pairs { ..pairs, was: packed.was, now: packed.now })
  require pairs.was.size % width == 0,
    lists_changes(blocks, pairs.was, pairs.now, block_size * width)
  require is_packed(packed.was, pairs.was, blocks, width),
    is_packed(packed.now, pairs.now, blocks, width)

  claim packed.was.size == packed.now.size == packed.size() * width
  claim has_findings_of(packed, pairs, blocks)

  prove every at in 0..pairs.size() {
    blocks.has(at / block_size)
      or not (pairs.is_mismatch(at) or pairs.is_flaw(at) or pairs.became_invalid(at))
  } by {
    unlisted_is_same(pairs.was, pairs.now, blocks, width, at)
  }

  prove every i, block in blocks {
    every j in 0..block_size {
      packed.is_mismatch(block_size * i + j) == pairs.is_mismatch(block_size * block + j)
        and packed.is_flaw(block_size * i + j) == pairs.is_flaw(block_size * block + j)
        and packed.became_invalid(block_size * i + j)
          == pairs.became_invalid(block_size * block + j)
    }
  }
}

proof fn unlisted_is_same(was: [u8], now: [u8], blocks: [Size], width: Int, at: Int) {
  require width is 1 | 2 | 4 | 8,
    lists_changes(blocks, was, now, block_size * width),
    0 <= at < was.size
  claim blocks.has(at / block_size)
    or model.bytes_at(was, width, at) == model.bytes_at(now, width, at)
}

spec fn is_unpacked(mask: Mask, packed: Mask, blocks: [Size]) -> Bool {
  blocks.size <= packed.words.size
    and (every i, block in blocks { mask.words.get(block) == packed.words[i] })
    and every block, word in mask.words { word == 0 or blocks.has(block) }
}

proof fn unpacking_is_plain(
  found: Scan,
  scanned: Scan,
  pairs: Pairs,
  packed: Pairs,
  blocks: [Size],
) {
  require has_findings_of(packed, pairs, blocks),
    scanned.is_plain(packed),
    found.has_room_for(pairs.size())
  require is_unpacked(found.mismatches, scanned.mismatches, blocks)
  require is_unpacked(found.flaws, scanned.flaws, blocks)
  require is_unpacked(found.became_invalid, scanned.became_invalid, blocks)
  claim found.is_plain(pairs)

  prove every at in 0..block_size * found.mismatches.words.size {
    found.mismatches.has(at) == pairs.is_mismatch(at)
      and found.flaws.has(at) == pairs.is_flaw(at)
      and found.became_invalid.has(at) == pairs.became_invalid(at)
  } by {
    if blocks.find(at / block_size) is some(i) {
      spec moved = block_size * i + at % block_size
      prove packed.is_mismatch(moved) == pairs.is_mismatch(at)
    }
  }
}

pub proof fn counts_agree(found: Scan, pairs: Pairs) {
  spec end = 64 * found.became_invalid.words.size
  claim if found.is_plain(pairs) {
    found.mismatches.among(0, pairs.size()) == pairs.mismatches()
      and found.became_invalid.among(0, end) == pairs.invalid()
  }

  if found.is_plain(pairs) {
    mask.counts_add_up(found.became_invalid, 0, pairs.size(), end)
    mask.none_among(found.became_invalid, pairs.size(), end)
  }
}
