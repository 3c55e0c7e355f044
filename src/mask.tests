test "a mask agrees with a list of positions" (positions: List<u8>, a: u8, b: u8) {
  var mask = Mask.none_of(256)
  for at in positions { mask.add(at) }
  (from, to) = (Int(min(a, b)), Int(max(a, b)))
  inside = List.filled_by(to - from, i => from + i).filter(at => positions.has(u8(at)))
  expect mask.has(a) == positions.has(a)
  expect mask.count_in(from, to) == inside.size
  expect mask.first_in(from, to) == inside.first()
  expect mask.last_in(from, to) == inside.last()
  for i, at in inside { expect mask.nth(mask.count_in(0, from) + i) == at }
}
