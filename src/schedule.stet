// Plans how the cores share a folder's arrays. A core that has an array to itself never waits for
// the others, so that's the quicker way, as long as they all have work until the end.

// Results are printed after each batch, which is about this many bytes of one run.
const bytes_per_batch = 1 << 33

// Opening an array takes as long as reading about this much.
const bytes_to_open = 1 << 17

// An array below this size takes too little time to be worth sharing.
const min_shared_bytes = 1 << 22

// Arrays are given by their numbers, and a batch has the next few of them. Each one in
// `shared` gets all the cores in turn. Then each core takes the next of `alone` whenever it's free.
pub data Batch { shared: List<Size>, alone: List<Size> }

pub spec fn Batch.has(self, number: Int) -> Bool {
  any each in @shared + @alone { each == number }
}

pub fn plan(file_sizes: [Size], cores: Int) -> List<Batch> {
  // No array is left out.
  claim every number in 0..file_sizes.size {
    any batch in result { batch.has(number) }
  }

  var batches = List<Batch>(), start: Size = 0, bytes = 0
  for number, size in file_sizes {
    invariant every earlier in 0..start {
      any batch in batches { batch.has(earlier) }
    }

    bytes += size + bytes_to_open
    if bytes >= bytes_per_batch or number + 1 == file_sizes.size {
      batches.push(plan_batch(file_sizes, start, number + 1, cores))
      (start, bytes) = (number + 1, 0)
    }
  }

  batches
}

// The largest arrays go first. One is left to a single core if the smaller ones can keep the other
// cores busy meanwhile.
fn plan_batch(file_sizes: [Size], start: Size, end: Size, cores: Int) -> Batch {
  claim every number in start..end { result.has(number) }

  var numbers = List.filled_by(end - start, i => Size(start + i))
  prove every number in start..end { numbers[number - start] == number }
  numbers.sort_by_int(number => -file_sizes[number])
  var shared = numbers.size, smaller_bytes = 0
  for number in reverse numbers {
    size = file_sizes[number]
    if size >= min_shared_bytes and i128(size) * (cores - 1) > smaller_bytes { break }
    smaller_bytes += size + bytes_to_open
    shared -= 1
  }

  Batch { shared: numbers[..shared], alone: numbers[shared..] }
}
