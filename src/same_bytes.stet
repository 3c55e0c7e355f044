// Finds where two buffers of the same size hold the same bytes, which needs no look at the values.

pub inline fn has_any_bit(words: [u64; 8]) -> Bool {
  claim result == any k in 0..8 { words[k] != 0 }

  var lanes: u8 = 0
  for k in 0..8 {
    lanes |= if words[k] != 0 { u8(1) << k } else { 0 }
  }

  lanes != 0
}

// For a few whole vectors, inside a `simd fn`.
pub inline fn are_same_rows(was: [u8], now: [u8]) -> Bool {
  require was.size == now.size, was.size % 64 == 0

  claim result == (was == now)

  var changes = [u64(0); 8]
  for row in 0..was.size / 64 {
    invariant (every k in 0..8 { changes[k] == 0 }) == (was[..64 * row] == now[..64 * row])

    spec before = changes
    for k in 0..8 {
      invariant (every j in 0..k { changes[j] == 0 })
        == ((every j in 0..k { before[j] == 0 })
          and was[64 * row..64 * row + 8 * k] == now[64 * row..64 * row + 8 * k])

      changes[k] |= was.load_le64(64 * row + 8 * k) ^ now.load_le64(64 * row + 8 * k)
    }
  }

  not has_any_bit(changes)
}

// Like `==`, in the widest vectors.
pub simd fn are_same_bytes(was: [u8], now: [u8]) -> Bool {
  require was.size == now.size

  claim result == (was == now)

  for block in 0..was.size / 512 {
    if not are_same_rows(was[512 * block..][..512], now[512 * block..][..512]) { return false }
  }

  rest = was.size - was.size % 512
  was[rest..] == now[rest..]
}

// Whether no byte has changed outside these blocks, which are in order and listed once.
pub spec fn lists_changes(blocks: [Size], was: [u8], now: [u8], block_bytes: Int) -> Bool {
  was.size == now.size
    and block_bytes > 0
    and (every at in 0..was.size { blocks.has(at / block_bytes) or was[at] == now[at] })
    and (every block in blocks { block * block_bytes < was.size })
    and every j in 0..blocks.size {
      every i in 0..j { blocks[i] < blocks[j] }
    }
}

// The numbers of the blocks that differ. The last block may be short.
pub simd fn changed_blocks(was: [u8], now: [u8], block_bytes: Size) -> List<Size> {
  require was.size == now.size, block_bytes > 0, block_bytes % 64 == 0

  claim lists_changes(result, was, now, block_bytes)

  whole = was.size / block_bytes
  var changed = List<Size>()
  for block in 0..whole {
    if not are_same_rows(was.chunk(block, block_bytes), now.chunk(block, block_bytes)) {
      changed.push(block)
    }
  }

  if was[whole * block_bytes..] != now[whole * block_bytes..] { changed.push(whole) }
  changed
}
