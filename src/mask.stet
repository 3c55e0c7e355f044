// One bit for each value of a chunk.
part proofs/mask

pub data Mask { words: List<u64> }

pub spec fn Mask.has(self, at: Int) -> Bool {
  0 <= at < 64 * @words.size and has_bit(@words[at / 64], at % 64)
}

// How many of the positions in `from..to` it has.
pub spec fn Mask.among(self, from: Int, to: Int) -> Int {
  range_list(from, to).count(at => @has(at))
}

pub fn Mask.none_of(size: Size) -> Mask {
  claim result.words.size == size.ceil_div(64)
  claim every word in result.words { word == 0 }

  Mask { words: List.filled(size.ceil_div(64), u64(0)) }
}

pub inline fn Mask.is_set(self, at: Size) -> Bool {
  claim result == @has(at)

  (@words[at / 64] >> (at % 64)) & 1 == 1
}

pub fn Mask.add(edit self, at: Size) {
  claim @words.size == old @words.size
  claim every other in 0..64 * @words.size { @has(other) == (other == at or (old self).has(other)) }

  @words[at / 64] |= u64(1) << (at % 64)
}

pub fn Mask.count(self) -> Size {
  claim result == @among(0, 64 * @words.size)

  proof counts_words(self, 0, @words.size)
  ones_in(@words)
}

inline fn ones_in(words: [u64]) -> Size {
  claim result == words.sum(word => word.count_ones())

  var count = 0
  for done, word in words {
    invariant count == words[..done].sum(each => each.count_ones()), 0 <= count <= 64 * done

    count = count +% word.count_ones()
  }

  count
}

pub fn Mask.first(self) -> Size? {
  claim if result is some(first) { @has(first) }
  claim every at in 0..(result else (64 * @words.size)) { not @has(at) }

  index = try @words.find_where(word => word != 0)
  64 * index + @words[index].trailing_zeros()
}

// The bits of one word that are in `from..to`. The word must overlap that range.
inline fn Mask.word_in(self, index: Int, from: Size, to: Size) -> u64 {
  claim every k in 0..64 {
    has_bit(result, k) == (from <= 64 * index + k < to and has_bit(@words[index], k))
  }

  below = max(from - 64 * index, 0)
  above = max(64 * index + 64 - to, 0)
  @words[index] & (u64.max_value() <<% below) & (u64.max_value() >> above)
}

// Takes another mask's bits in `from..to`, in place of its own.
pub inline fn Mask.copy_in(edit self, other: Mask, from: Size, to: Size) {
  claim @words.size == old @words.size
  claim every at in 0..64 * @words.size {
    @has(at) == if from <= at < to { other.has(at) } else { (old self).has(at) }
  }

  for index in from / 64..to.ceil_div(64) {
    invariant every at in 0..64 * @words.size {
      @has(at) == if from <= at < min(to, 64 * index) { other.has(at) } else { (old self).has(at) }
    }

    @words[index] ^= @word_in(index, from, to) ^ other.word_in(index, from, to)
  }
}

pub inline fn Mask.count_in(self, from: Size, to: Size) -> Size {
  claim result == @among(from, to)

  if from >= to { return 0 }
  (first, last) = (from / 64, (to - 1) / 64)
  proof counts_range(self, from, to)
  below = @words[first] & ((u64(1) << (from % 64)) - 1)
  above = (@words[last] >> ((to - 1) % 64)) >> 1
  ones_in(@words[first..last + 1]) - below.count_ones() - above.count_ones()
}

// The bits for `at..at + 8`, with zeros for any that are outside `from..to`.
pub inline fn Mask.eight_in(self, at: Int, from: Size, to: Size) -> u8 {
  claim every k in 0..8 { has_bit(result, k) == (from <= at + k < to and @has(at + k)) }

  (low, high) = (max(at, from), min(at + 8, to))
  if low >= high { return 0 }
  shift = low % 64
  bits = (@words[low / 64] >> shift) | ((@words[(high - 1) / 64] <<% 1) <<% (63 - shift))
  u8((bits & ((u64(1) << (high - low)) - 1)) << (low - at))
}

pub fn Mask.first_in(self, from: Size, to: Size) -> Size? {
  claim if result is some(first) { from <= first < to and @has(first) }
  claim every at in from..(result else to) { not @has(at) }

  for index in from / 64..to.ceil_div(64) {
    word = @word_in(index, from, to)
    if word != 0 { return 64 * index + word.trailing_zeros() }
  }

  none
}

pub fn Mask.last_in(self, from: Size, to: Size) -> Size? {
  claim if result is some(last) { from <= last < to and @has(last) }
  claim every at in from..to {
    if @has(at) { result is some(last) and at <= last }
  }

  for index in reverse from / 64..to.ceil_div(64) {
    invariant every at in max(64 * index, from)..to { not @has(at) }

    word = @word_in(index, from, to)
    if word != 0 { return 64 * index + 63 - word.leading_zeros() }
  }

  none
}

// For each rank, the position of the set bit that has that many between `from` and it. The ranks
// must ascend, and each must have such a bit.
pub fn Mask.select(self, from: Size, ranks: [Size]) -> List<Size> {
  var index = from / 64, passed = -@count_in(64 * index, from)
  ranks.map(rank => {
    while passed + @words[index].count_ones() <= rank {
      passed += @words[index].count_ones()
      index += 1
    }

    Size(64 * index + nth_set_bit(@words[index], rank - passed))
  })
}

// Halves the word until one bit is left, without a branch to mispredict.
fn nth_set_bit(word: u64, earlier: Int) -> Int {
  var at = 0, to_skip = earlier
  for half in [32, 16, 8, 4, 2, 1] {
    below = ((word >> at) & ((u64(1) << half) - 1)).count_ones()
    is_above = Int(below <= to_skip)
    (at, to_skip) = (at + is_above * half, to_skip - is_above * below)
  }

  at
}

// Adds another mask's bits, moved up by `start`.
pub fn Mask.add_all(edit self, start: Size, other: Mask) {
  (first, shift) = (start / 64, start % 64)
  for index, word in other.words {
    if word == 0 { continue }
    @words[first + index] |= word <<% shift
    spilled = (word >> 1) >> (63 - shift)
    if spilled != 0 { @words[first + index + 1] |= spilled }
  }
}
