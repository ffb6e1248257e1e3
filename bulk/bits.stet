// The terms and lemmas that proofs use for sets of bits. None of this is compiled.

pub spec fn has(word: u64, bit: Int) -> Bool { 0 <= bit < 64 and (word >> bit) & 1 == 1 }

// The word's bits that are below this one.
pub spec fn below(word: u64, bit: Int) -> u64 {
  if bit <= 0 { 0 } else if bit >= 64 { word } else { word & ((u64(1) << bit) - 1) }
}

pub spec fn is_set(words: [u64], position: Int) -> Bool {
  0 <= position < 64 * words.size and has(words[position / 64], position % 64)
}

// How many bits are set before a position.
pub spec fn rank(words: [u64], position: Int) -> Int {
  decreases position
  claim 0 <= result <= max(position, 0)

  if position <= 0 { 0 } else { rank(words, position - 1) + Int(is_set(words, position - 1)) }
}

pub proof fn one_more_bit(word: u64, bit: Int) {
  require 0 <= bit < 64
  claim below(word, bit + 1).count_ones()
      == below(word, bit).count_ones() + Int(has(word, bit)) by {
    cases bit
  }
}

pub proof fn rank_in_word(words: [u64], w: Int, bit: Int) {
  require 0 <= w < words.size, 0 <= bit <= 64
  decreases bit
  claim rank(words, 64 * w + bit) == rank(words, 64 * w) + below(words[w], bit).count_ones()

  if bit > 0 {
    rank_in_word(words, w, bit - 1)
    one_more_bit(words[w], bit - 1)
  }
}

pub proof fn rank_of_words(words: [u64], count: Int) {
  require 0 <= count <= words.size
  decreases count
  claim rank(words, 64 * count) == words[..count].sum(word => word.count_ones())

  if count > 0 {
    rank_of_words(words, count - 1)
    rank_in_word(words, count - 1, 64)
  }
}

pub proof fn rank_rises(words: [u64], low: Int, high: Int) {
  require 0 <= low <= high
  decreases high
  claim 0 <= rank(words, high) - rank(words, low) <= high - low
  claim if low < high and is_set(words, low) { rank(words, low) < rank(words, high) }
  claim if low < high and not is_set(words, low) {
    rank(words, high) - rank(words, low) < high - low
  }

  if low < high { rank_rises(words, low, high - 1) }
}

pub proof fn rank_over_run(words: [u64], low: Int, high: Int, are_set: Bool) {
  require 0 <= low <= high, every position in low..high { is_set(words, position) == are_set }
  decreases high
  claim rank(words, high) == rank(words, low) + if are_set { high - low } else { 0 }

  if low < high { rank_over_run(words, low, high - 1, are_set) }
}

pub proof fn same_rank(words: [u64], others: [u64], end: Int) {
  require every position in 0..end { is_set(words, position) == is_set(others, position) }
  decreases end
  claim rank(words, end) == rank(others, end)

  if end > 0 { same_rank(words, others, end - 1) }
}

// A loop that clears a word's lowest bit each time has `rest` still to visit.
pub spec fn is_rest(word: u64, rest: u64) -> Bool {
  rest == word ^ below(word, rest.trailing_zeros())
}

pub proof fn first_bit(word: u64) {
  claim is_rest(word, word) and below(word, word.trailing_zeros()) == 0 by bits
  claim every bit in 0..64 { bit >= word.trailing_zeros() or not has(word, bit) } by bits
}

pub proof fn next_bit(word: u64, rest: u64) {
  require is_rest(word, rest), rest != 0

  spec (now, later) = (rest.trailing_zeros(), (rest & (rest -% 1)).trailing_zeros())
  claim is_rest(word, rest & (rest -% 1)) and has(word, now) and now < later by bits
  claim below(word, later) == below(word, now + 1) by bits
  claim every bit in 0..64 { not (now < bit < later and has(word, bit)) } by bits
}

proof fn count_one_more(words: [u64], marked: [Int], end: Int) {
  claim marked.count(each => each < end + 1 and is_set(words, each))
    == marked.count(each => each < end and is_set(words, each))
      + if is_set(words, end) { marked.count_of(end) } else { 0 }
}

// If only the marked positions are set, then each is counted once just when none is repeated.
pub proof fn rank_counts_marks(words: [u64], marked: [Int], end: Int) {
  require 0 <= end, every position in 0..end { not is_set(words, position) or marked.has(position) }
  decreases end

  spec found = marked.count(each => each < end and is_set(words, each))
  claim rank(words, end) <= found
  claim if rank(words, end) == found {
    every position in 0..end {
      not is_set(words, position) or marked.count_of(position) == 1
    }
  }

  claim if every position in 0..end { marked.count_of(position) <= 1 } { rank(words, end) == found }

  if end > 0 {
    rank_counts_marks(words, marked, end - 1)
    count_one_more(words, marked, end - 1)
    prove not is_set(words, end - 1) or marked.count_of(end - 1) >= 1
  }
}
