import ./fixtures { has_bit }

test "a mask agrees with a list of positions" (positions: List<u8>, a: u8, b: u8) {
  var mask = Mask.none_of(256)
  for at in positions { mask.add(at) }
  (from, to) = (Int(min(a, b)), Int(max(a, b)))
  inside = List.filled_by(to - from, i => from + i).filter(at => positions.has(u8(at)))
  expect has_bit(mask, a) == positions.has(a)
  expect mask.count_in(from, to) == inside.size
  for k in 0..8 {
    expect ((mask.eight_in(Int(a) - 3, from, to) >> k) & 1 == 1) == inside.has(Int(a) - 3 + k)
  }

  expect mask.first_in(from, to) == inside.first()
  expect mask.last_in(from, to) == inside.last()
  expect mask.select(from, List.filled_by(inside.size, i => Size(i))).map(at => Int(at)) == inside

  var cleared = copy mask, copied = Mask.none_of(256)
  cleared.copy_in(copied, from, to)
  copied.copy_in(mask, from, to)
  for at in 0..256 {
    expect has_bit(copied, at) == inside.has(at)
    expect has_bit(cleared, at) == (has_bit(mask, at) and not inside.has(at))
  }

  var moved = Mask.none_of(from + 256)
  moved.add_all(from, mask)
  for at in 0..from + 256 {
    expect has_bit(moved, at) == (at >= from and has_bit(mask, at - from))
  }
}
