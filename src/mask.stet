// One bit for each value of a chunk.

pub data Mask { words: List<u64> }

pub fn Mask.none_of(size: Size) -> Mask { Mask { words: List.filled(size.ceil_div(64), u64(0)) } }

pub fn Mask.has(self, at: Size) -> Bool { (@words[at / 64] >> (at % 64)) & 1 == 1 }

pub fn Mask.add(edit self, at: Size) { @words[at / 64] |= u64(1) << (at % 64) }

pub fn Mask.count(self) -> Size { @count_in(0, 64 * @words.size) }

pub fn Mask.first(self) -> Size? { @first_in(0, 64 * @words.size) }

// The bits of one word that are in `from..to`. The word must overlap that range.
inline fn Mask.word_in(self, index: Int, from: Size, to: Size) -> u64 {
  below = max(from - 64 * index, 0)
  above = max(64 * index + 64 - to, 0)
  @words[index] & (u64.max_value() <<% below) & (u64.max_value() >> above)
}

pub fn Mask.count_in(self, from: Size, to: Size) -> Size {
  var count = 0
  for index in from / 64..to.ceil_div(64) { count += @word_in(index, from, to).count_ones() }
  count
}

pub fn Mask.first_in(self, from: Size, to: Size) -> Size? {
  for index in from / 64..to.ceil_div(64) {
    word = @word_in(index, from, to)
    if word != 0 { return 64 * index + word.trailing_zeros() }
  }

  none
}

pub fn Mask.last_in(self, from: Size, to: Size) -> Size? {
  for index in reverse from / 64..to.ceil_div(64) {
    word = @word_in(index, from, to)
    if word != 0 { return 64 * index + 63 - word.leading_zeros() }
  }

  none
}

// The position of the set bit that has `earlier` set bits before it.
pub fn Mask.nth(self, earlier: Size) -> Size? {
  var to_skip = earlier
  for index, word in @words {
    if to_skip < word.count_ones() {
      var rest = word
      for _ in 0..to_skip { rest &= rest - 1 }
      return 64 * index + rest.trailing_zeros()
    }

    to_skip -= word.count_ones()
  }

  none
}
