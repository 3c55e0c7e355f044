// One bit for each value of a chunk.

pub data Mask { words: List<u64> }

pub fn Mask.none_of(size: Size) -> Mask { Mask { words: List.filled(size.ceil_div(64), u64(0)) } }

pub fn Mask.add(edit self, at: Size) { @words[at / 64] |= u64(1) << (at % 64) }

pub fn Mask.count(self) -> Size { ones_in(@words) }

inline fn ones_in(words: [u64]) -> Size {
  var count = 0
  for word in words { count = count +% word.count_ones() }  // It can't wrap, as it counts values.
  count
}

pub fn Mask.first(self) -> Size? {
  index = try @words.find_where(word => word != 0)
  64 * index + @words[index].trailing_zeros()
}

// The bits of one word that are in `from..to`. The word must overlap that range.
inline fn Mask.word_in(self, index: Int, from: Size, to: Size) -> u64 {
  below = max(from - 64 * index, 0)
  above = max(64 * index + 64 - to, 0)
  @words[index] & (u64.max_value() <<% below) & (u64.max_value() >> above)
}

pub inline fn Mask.count_in(self, from: Size, to: Size) -> Size {
  if from >= to { return 0 }
  (first, last) = (from / 64, (to - 1) / 64)
  below = @words[first] & ((u64(1) << (from % 64)) - 1)
  above = (@words[last] >> ((to - 1) % 64)) >> 1
  ones_in(@words[first..last + 1]) - below.count_ones() - above.count_ones()
}

// The bits for `at..at + 8`, with zeros for any that are outside `from..to`.
pub inline fn Mask.eight_in(self, at: Int, from: Size, to: Size) -> u8 {
  (low, high) = (max(at, from), min(at + 8, to))
  if low >= high { return 0 }
  shift = low % 64
  bits = (@words[low / 64] >> shift) | ((@words[(high - 1) / 64] <<% 1) <<% (63 - shift))
  u8((bits & ((u64(1) << (high - low)) - 1)) << (low - at))
}

pub fn Mask.first_in(self, from: Size, to: Size) -> Size? {
  for index in from / 64..to.ceil_div(64) {
    word = @word_in(index, from, to)
    if word != 0 { return 64 * index + word.trailing_zeros() }
  }

  none
}

pub fn Mask.last_in(self, from: Size, to: Size) -> Size? {
  for index in reverse from / 64..to.ceil_div(64) {
    word = @word_in(index, from, to)
    if word != 0 { return 64 * index + 63 - word.leading_zeros() }
  }

  none
}

// For each rank, the position of the set bit that has that many between `from` and it. The ranks
// must ascend, and each must have such a bit.
pub fn Mask.select(self, from: Size, ranks: [Size]) -> List<Size> {
  var index = from / 64, passed = -@count_in(64 * index, from)
  ranks.map(rank => {
    while passed + @words[index].count_ones() <= rank {
      passed += @words[index].count_ones()
      index += 1
    }

    Size(64 * index + nth_set_bit(@words[index], rank - passed))
  })
}

// Halves the word until one bit is left, without a branch to mispredict.
fn nth_set_bit(word: u64, earlier: Int) -> Int {
  var at = 0, to_skip = earlier
  for half in [32, 16, 8, 4, 2, 1] {
    below = ((word >> at) & ((u64(1) << half) - 1)).count_ones()
    is_above = Int(below <= to_skip)
    (at, to_skip) = (at + is_above * half, to_skip - is_above * below)
  }

  at
}

// Adds another mask's bits, moved up by `start`.
pub fn Mask.add_all(edit self, start: Size, other: Mask) {
  (first, shift) = (start / 64, start % 64)
  for index, word in other.words {
    if word == 0 { continue }
    @words[first + index] |= word <<% shift
    spilled = (word >> 1) >> (63 - shift)
    if spilled != 0 { @words[first + index + 1] |= spilled }
  }
}
