part of mask

// The count of a word's lowest `n` bits is the count of those positions.
proof fn counts_low_bits(mask: Mask, index: Int, n: Int) {
  require 0 <= index < mask.words.size, 0 <= n <= 64
  decreases n
  claim low_bits(mask.words[index], n).count_ones() == mask.among(64 * index, 64 * index + n)

  if n > 0 {
    counts_low_bits(mask, index, n - 1)
    one_more_bit(mask.words[index], n - 1)
  }
}

spec fn low_bits(word: u64, n: Int) -> u64 {
  if 0 <= n < 64 { word & ((u64(1) << n) - 1) } else { word }
}

proof fn one_more_bit(word: u64, n: Int) {
  require 0 <= n < 64
  claim low_bits(word, n + 1).count_ones() == low_bits(word, n).count_ones() + Int(has_bit(word, n))
}

proof fn high_bits_are_the_rest(word: u64, n: Int) {
  require 0 <= n < 64
  claim ((word >> n) >> 1).count_ones() == word.count_ones() - low_bits(word, n + 1).count_ones()
}

pub proof fn counts_add_up(mask: Mask, from: Int, middle: Int, to: Int) {
  require from <= middle <= to
  claim mask.among(from, to) == mask.among(from, middle) + mask.among(middle, to)
}

proof fn counts_words(mask: Mask, from: Int, to: Int) {
  require 0 <= from <= to <= mask.words.size
  decreases to - from
  claim mask.words[from..to].sum(word => word.count_ones()) == mask.among(64 * from, 64 * to)

  if from < to {
    counts_words(mask, from, to - 1)
    counts_low_bits(mask, to - 1, 64)
  }
}

proof fn counts_range(mask: Mask, from: Int, to: Int) {
  spec first = from / 64
  spec last = (to - 1) / 64

  require 0 <= from < to

  claim if last < mask.words.size {
    mask.among(from, to)
      == mask.words[first..last + 1].sum(word => word.count_ones())
        - low_bits(mask.words[first], from % 64).count_ones()
        - ((mask.words[last] >> ((to - 1) % 64)) >> 1).count_ones()
  }

  if last < mask.words.size {
    counts_words(mask, first, last + 1)
    counts_low_bits(mask, last, (to - 1) % 64 + 1)
    counts_low_bits(mask, last, 64)
    high_bits_are_the_rest(mask.words[last], (to - 1) % 64)
    counts_add_up(mask, 64 * first, from, to)
  }
}

pub proof fn none_among(mask: Mask, from: Int, to: Int) {
  claim mask.among(from, to) >= 0
  claim (mask.among(from, to) == 0) == every at in from..to { not mask.has(at) }
}
