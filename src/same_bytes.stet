// Finds where two buffers of the same size hold the same bytes, which needs no look at the values.

pub inline fn has_any_bit(words: [u64; 8]) -> Bool {
  var lanes: u8 = 0
  for k in 0..8 {
    lanes |= if words[k] != 0 { u8(1) << k } else { 0 }
  }

  lanes != 0
}

// For a few whole vectors, inside a `simd fn`.
pub inline fn are_same_rows(was: [u8], now: [u8]) -> Bool {
  require was.size == now.size, was.size % 64 == 0

  var changes = [u64(0); 8]
  for row in 0..was.size / 64 {
    for k in 0..8 {
      changes[k] |= was.load_le64(64 * row + 8 * k) ^ now.load_le64(64 * row + 8 * k)
    }
  }

  not has_any_bit(changes)
}

// Like `==`, in the widest vectors.
pub simd fn are_same_bytes(was: [u8], now: [u8]) -> Bool {
  require was.size == now.size

  for block in 0..was.size / 512 {
    if not are_same_rows(was[512 * block..][..512], now[512 * block..][..512]) { return false }
  }

  rest = was.size - was.size % 512
  was[rest..] == now[rest..]
}

// The numbers of the blocks that differ. The last block may be short.
pub simd fn changed_blocks(was: [u8], now: [u8], block_bytes: Size) -> List<Size> {
  require was.size == now.size, block_bytes > 0, block_bytes % 64 == 0

  whole = was.size / block_bytes
  var changed = List<Size>()
  for block in 0..whole {
    if not are_same_rows(was.chunk(block, block_bytes), now.chunk(block, block_bytes)) {
      changed.push(block)
    }
  }

  if was[whole * block_bytes..] != now[whole * block_bytes..] { changed.push(whole) }
  changed
}
