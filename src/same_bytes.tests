test "one changed byte is found wherever it is" {
  was = List.filled_by(1100, at => u8.wrap(at * 7))
  expect are_same_bytes(was, was) and changed_blocks(was, was, 128) == []
  for at in 0..was.size {
    var now = copy was
    now[at] ^= u8(1) << (at % 7)
    expect not are_same_bytes(was, now)
    expect changed_blocks(was, now, 128) == [at / 128]
  }
}
