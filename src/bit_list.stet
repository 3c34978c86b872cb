// Lists of bits that are kept 64 to a word, and the terms that claims use for them.
import masks

// It's false outside the list.
pub spec fn has(words: [u64], index: Int) -> Bool {
  0 <= index < words.size * 64 and has_bit(words[index / 64], index % 64)
}

// How many of the bits before `end` are set.
pub spec fn count_before(words: [u64], end: Int) -> Int {
  range_list(0, end).count(index => has(words, index))
}

pub inline fn is_set(words: [u64], index: Size) -> Bool {
  claim result == has(words, index)

  (words[index / 64] >> (index % 64)) & 1 == 1
}

pub inline fn set(edit words: [u64], index: Size) {
  claim every other in 0..words.size * 64 {
    has(words, other) == (other == index or has(old words, other))
  }

  words[index / 64] |= u64(1) << (index % 64)
}

// How many of a word's bits below this one are set.
pub inline fn ones_below(word: u64, bit: Size) -> Int {
  require bit < 64

  (word & ((u64(1) << bit) - 1)).count_ones()
}

pub proof fn ones_below_grows(word: u64, bit: Size) {
  require bit < 64
  claim ones_below(word, 0) == 0
  claim (if bit == 63 { word.count_ones() } else { ones_below(word, bit + 1) })
    == ones_below(word, bit) + Int(has_bit(word, bit))
}

pub proof fn count_within_word(words: [u64], at: Size, bit: Size) {
  require at < words.size, bit < 64
  decreases bit
  claim count_before(words, at * 64 + bit)
    == count_before(words, at * 64) + ones_below(words[at], bit)

  ones_below_grows(words[at], max(bit - 1, 0))
  if bit > 0 { count_within_word(words, at, bit - 1) }
}

pub proof fn count_after_word(words: [u64], at: Size) {
  require at < words.size
  claim count_before(words, at * 64 + 64) == count_before(words, at * 64) + words[at].count_ones()

  count_within_word(words, at, 63)
  ones_below_grows(words[at], 63)
}

pub proof fn count_is_full(words: [u64], end: Int) {
  require end >= 0
  decreases end
  claim count_before(words, end) <= end
  claim (count_before(words, end) == end) == every index in 0..end { has(words, index) }

  if end > 0 { count_is_full(words, end - 1) }
}

pub proof fn count_is_zero(words: [u64], end: Int) {
  claim (count_before(words, end) == 0) == every index in 0..end { not has(words, index) }
}

// How many bits are set.
pub simd fn count(words: [u64]) -> Int {
  claim result == count_before(words, words.size * 64)

  var total = 0
  for at, word in words {
    proof count_after_word(words, at)
    total += word.count_ones()
  }

  total
}

// For each word, how many bits are set in those before it.
pub spec fn are_running_counts(counts: [u32], words: [u64]) -> Bool {
  counts.size == words.size and every at, total in counts { total == count_before(words, at * 64) }
}

pub fn running_counts(words: [u64]) -> List<u32> {
  claim are_running_counts(result, words)

  var counts = List<u32>(), total: u32 = 0
  for at, word in words {
    invariant counts.size == at and total == count_before(words, at * 64)

    proof count_after_word(words, at)
    counts.push(total)
    total += u32(word.count_ones())
  }

  counts
}

// How many of the bits before this one are set.
pub inline fn rank(words: [u64], counts: [u32], index: Size) -> Int {
  proved require are_running_counts(counts, words)
  claim result == count_before(words, index)

  earlier = ones_below(words[index / 64], index % 64)
  proof count_within_word(words, index / 64, index % 64)
  Int(counts[index / 64]) + earlier
}

// Gives the index of each bit that's set in some words, in order. `left` has the bits of the word
// before `next_word` that are still to come, and `reached` is the first index that it hasn't
// passed.
pub type SetBits {
  pub readonly words: [u64],
  pub readonly end_word: Size,
  pub readonly reached: ProofOnly<Int>,
  next_word: Size,
  left: u64,
}
  claim @next_word <= @end_word <= @words.size
  claim 0 <= @reached and @next_word * 64 - 64 <= @reached <= @next_word * 64
  claim every k in 0..64 {
    has_bit(@left, k)
      == (@next_word * 64 - 64 + k >= @reached and has(@words, @next_word * 64 - 64 + k))
  }

pub inline fn set_bits(words: [u64], first_word: Size, end_word: Size) -> SetBits {
  require first_word <= end_word <= words.size

  SetBits { words, end_word, reached: proof_only(first_word * 64), next_word: first_word, left: 0 }
}

pub SetBits is Iterator {
  inline fn next(edit self) -> Size? {
    claim @words == old @words and @end_word == old @end_word
    claim every index in old @reached..(result else @end_word * 64) { not has(@words, index) }
    claim if result is some(index) {
      old @reached <= index < @end_word * 64 and has(@words, index) and @reached == index + 1
    }

    while @left == 0 {
      if @next_word == @end_word { return none }
      (@left, @reached) = (@words[@next_word], proof_only(@next_word * 64))
      @next_word += 1
    }

    index = @next_word * 64 - 64 + masks.first_set_bit(@left)

    (@left, @reached) = (masks.clear_first_set_bit(@left), proof_only(index + 1))
    index
  }
}
