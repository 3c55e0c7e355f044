const megabyte = 1 << 20

fn plan_for(megabytes: [Int], cores: Int = 4) -> List<Batch> {
  plan(megabytes.map(size => Size(size * megabyte)), cores)
}

test "every array is planned once, and batches keep their order" (megabytes: List<u16>, cores: u8) {
  var next = 0
  for batch in plan_for(megabytes.map(size => Int(size)), 1 + Int(cores)) {
    numbers = (batch.shared + batch.alone).sorted()
    expect not numbers.is_empty()
    expect numbers == List.filled_by(numbers.size, i => Size(next + i))
    next += numbers.size
  }

  expect next == megabytes.size
}

test "an array is shared only if the other cores would be idle" {
  expect plan_for([300, 300]) == [Batch { shared: [0, 1], alone: [] }]
  expect plan_for([300, 300], cores: 1) == [Batch { shared: [], alone: [0, 1] }]
  expect plan_for([3, 3, 900, 3, 3, 3, 5]) == [Batch { shared: [2], alone: [6, 0, 1, 3, 4, 5] }]
}

test "a huge array's result isn't held back by the next" {
  expect plan_for([1, 20_000, 20_000]).map(batch => batch.shared + batch.alone) == [[1, 0], [2]]
}
