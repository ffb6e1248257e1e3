// Each allocated block has one bit of its own in a Marks.
part of ledger

// Page k has a bit for each of its records, in the words from `bounds[k]` up to `bounds[k + 1]`.
spec fn Ledger.has_bounds(self, bounds: [Int]) -> Bool {
  bounds.size == @pages.size + 1
    and bounds[0] == 0
    and (every k, page in @pages {
      bounds[k + 1] == bounds[k] + (Int(page.records.count) + 63) / 64
    })
    and every k in 0..bounds.size {
      every j in 0..=k { bounds[j] <= bounds[k] }
    }
}

// It's -1 for a block that isn't allocated.
spec fn Ledger.bit_for(self, bounds: [Int], block: Block) -> Int {
  opaque

  k = @pages.find_where(page => page.holds(block)) else return -1
  64 * (bounds.get(k) else 0) + @pages[k].position(block.serial)
}

proof fn bit_is_on_page(ledger: Ledger, bounds: [Int], k: Int, block: Block) {
  require ledger.has_bounds(bounds), 0 <= k < ledger.pages.size

  spec (page, bit) = (ledger.pages[k], ledger.bit_for(bounds, block))
  claim page.holds(block) == (64 * bounds[k] <= bit < 64 * bounds[k + 1])
  claim if page.holds(block) {
    bit == 64 * bounds[k] + page.position(block.serial) < 64 * bounds[k] + page.records.count
  }

  if ledger.pages.find_where(each => each.holds(block)) is some(j) {
    pages.live_serials(ledger.pages[j], block.serial, block.serial)
  }
}

proof fn bit_is_own(ledger: Ledger, bounds: [Int], block: Block, other: Block) {
  require ledger.has_bounds(bounds)

  spec bit = ledger.bit_for(bounds, block)
  claim ledger.holds(block) == (bit >= 0) and bit < 64 * bounds[ledger.pages.size]
  claim if bit >= 0 and ledger.bit_for(bounds, other) == bit { other == block }

  if ledger.pages.find_where(page => page.holds(block)) is some(k) {
    bit_is_on_page(ledger, bounds, k, other)
    pages.live_serials(ledger.pages[k], block.serial, other.serial)
  }
}

// Every bit that is set is the bit of one of the frees.
spec fn Ledger.sets_only(self, words: [u64], bounds: [Int], frees: [Block]) -> Bool {
  every bit: Int {
    not bits.is_set(words, bit) or any block in frees { @bit_for(bounds, block) == bit }
  }
}

spec fn Ledger.sets_all(self, words: [u64], bounds: [Int], frees: [Block]) -> Bool {
  every block in frees { bits.is_set(words, @bit_for(bounds, block)) }
}

proof fn bit_is_added(words: [u64], w: Int, bit: Int, after: [u64]) {
  require 0 <= w < words.size,
    0 <= bit < 64,
    after == words.with_item_at(w, words[w] | (u64(1) <<% bit))
  claim every position: Int {
    bits.is_set(after, position) == (bits.is_set(words, position) or position == 64 * w + bit)
  }
}

proof fn repeats_share_bits(ledger: Ledger, bounds: [Int], frees: [Block], block: Block) {
  require ledger.has_bounds(bounds), ledger.holds(block)
  claim frees.map(each => ledger.bit_for(bounds, each)).count_of(ledger.bit_for(bounds, block))
    == frees.count_of(block)

  prove every each in frees {
    (ledger.bit_for(bounds, each) == ledger.bit_for(bounds, block)) == (each == block)
  } by {
    bit_is_own(ledger, bounds, block, each)
  }
}

// There are as many bits as frees just when each free is allocated, and is listed once.
proof fn bits_count_frees(ledger: Ledger, words: [u64], bounds: [Int], frees: [Block]) {
  require ledger.has_bounds(bounds),
    words.size == bounds[ledger.pages.size],
    ledger.sets_only(words, bounds, frees)
  require not ledger.holds_all(frees) or ledger.sets_all(words, bounds, frees)

  // `sets_only` is about the bits that an Int can number. An importer's proof needs telling that
  // there are no others.
  require words.size <= Size.largest()
  claim (words.sum(word => word.count_ones()) == frees.size) == ledger.holds_each_once(frees)

  marked = frees.map(each => ledger.bit_for(bounds, each))
  end = 64 * words.size

  bits.rank_of_words(words, words.size)
  bits.rank_counts_marks(words, marked, end)
  if bits.rank(words, end) == frees.size {
    prove every bit in marked { bits.is_set(words, bit) }
    prove every i, block in frees { ledger.holds(block) and frees.count_of(block) == 1 } by {
      bit_is_own(ledger, bounds, block, block)
      repeats_share_bits(ledger, bounds, frees, block)
    }
  }

  if ledger.holds_each_once(frees) {
    prove every position in 0..end { marked.count_of(position) <= 1 }

    prove every bit in marked { bit < end and bits.is_set(words, bit) }
  }
}

// A page's marks are those of the frees that it holds.
proof fn page_is_marked(ledger: Ledger, marks: Marks, k: Int, position: Int) {
  require ledger.is_marked(marks), 0 <= k < ledger.pages.size

  spec (page, own) = (ledger.pages[k], marks.words[marks.bounds[k]..marks.bounds[k + 1]])
  claim bits.is_set(own, position) == any block in marks.frees {
    page.holds(block) and page.position(block.serial) == position
  }

  claim not bits.is_set(own, position) or position < page.records.count

  bit = 64 * marks.bounds[k] + position
  prove bits.is_set(own, position)
    == (0 <= position < 64 * own.size and bits.is_set(marks.words, bit))
  prove every block in marks.frees {
    (page.holds(block) and page.position(block.serial) == position)
        == (0 <= position < 64 * own.size and ledger.bit_for(marks.bounds, block) == bit)
      and (not page.holds(block) or page.position(block.serial) < page.records.count)
  } by {
    bit_is_on_page(ledger, marks.bounds, k, block)
  }
}

proof fn block_is_marked(ledger: Ledger, marks: Marks, k: Int, block: Block) {
  require ledger.is_marked(marks), 0 <= k < ledger.pages.size, ledger.pages[k].holds(block)
  claim marks.frees.has(block) == bits.is_set(
    marks.words[marks.bounds[k]..marks.bounds[k + 1]],
    ledger.pages[k].position(block.serial),
  )

  page = ledger.pages[k]
  page_is_marked(ledger, marks, k, page.position(block.serial))
  prove every other in marks.frees {
    not page.holds(other)
      or page.position(other.serial) != page.position(block.serial)
      or other == block
  } by {
    pages.live_serials(page, block.serial, other.serial)
  }
}

// How many of the frees whose bits are before `end` have this byte.
spec fn Ledger.freed_before(self, marks: Marks, end: Int, byte: Int) -> Int {
  marks.frees.count(block => @bit_for(marks.bounds, block) < end and block.has(byte))
}

proof fn skip_clear_bits(ledger: Ledger, marks: Marks, start: Int, end: Int) {
  require ledger.is_marked(marks),
    start <= end,
    every bit in start..end { not bits.is_set(marks.words, bit) }
  claim every byte: Int {
    ledger.freed_before(marks, end, byte) == ledger.freed_before(marks, start, byte)
  }
}

proof fn pass_set_bit(ledger: Ledger, marks: Marks, k: Int, position: Int, span: Span) {
  require ledger.is_marked(marks), 0 <= k < ledger.pages.size

  spec (bit, entry) = (64 * marks.bounds[k] + position, ledger.pages[k].records.entry(position))

  require 0 <= position, bit < 64 * marks.bounds[k + 1], bits.is_set(marks.words, bit)
  require span.offset == entry.offset, span.size == entry.size

  claim every byte: Int {
    ledger.freed_before(marks, bit + 1, byte)
      == ledger.freed_before(marks, bit, byte) + Int(span.has(byte))
  }

  if marks.frees.first_where(each => ledger.bit_for(marks.bounds, each) == bit) is some(block) {
    bit_is_on_page(ledger, marks.bounds, k, block)
    prove every each in marks.frees {
      (ledger.bit_for(marks.bounds, each) == bit) == (each == block)
    } by {
      bit_is_own(ledger, marks.bounds, block, each)
    }

    prove every byte: Int {
      ledger.freed_before(marks, bit + 1, byte)
        == ledger.freed_before(marks, bit, byte) + Int(span.has(byte))
    } by {
      count_one_block(ledger, marks.bounds, marks.frees, block, bit, byte)
    }
  }
}

proof fn count_one_block(
  ledger: Ledger,
  bounds: [Int],
  frees: [Block],
  block: Block,
  bit: Int,
  byte: Int,
) {
  require every each in frees { (ledger.bit_for(bounds, each) == bit) == (each == block) }
  claim frees.count(each => ledger.bit_for(bounds, each) < bit + 1 and each.has(byte))
    == frees.count(each => ledger.bit_for(bounds, each) < bit and each.has(byte))
      + if block.has(byte) { frees.count_of(block) } else { 0 }
}

// The bit at which the pages start that chunk n of the words stands for.
spec fn Marks.chunk_start(self, n: Int) -> Int {
  word = min(n * words_per_pile, @words.size)
  64 * (@bounds.first_where(bound => bound >= word) else 0)
}

proof fn chunks_add_up(ledger: Ledger, marks: Marks, all: [Pile<Span>], byte: Int) {
  require every n, pile in all {
    holes.times(pile.source, byte)
      == ledger.freed_before(marks, marks.chunk_start(n + 1), byte)
        - ledger.freed_before(marks, marks.chunk_start(n), byte)
  }

  decreases all.size
  claim holes.times(holes.spans_in(all), byte)
    == ledger.freed_before(marks, marks.chunk_start(all.size), byte)
      - ledger.freed_before(marks, marks.chunk_start(0), byte)

  if all.size > 0 { chunks_add_up(ledger, marks, all[..all.size - 1], byte) }
}

// The spans have the bytes of the frees whose bits are from `start` up to `end`.
spec fn Ledger.are_freed(self, marks: Marks, spans: [Span], start: Int, end: Int) -> Bool {
  (every span in spans { span.size > 0 }) and every byte: Int {
    holes.times(spans, byte) == @freed_before(marks, end, byte) - @freed_before(marks, start, byte)
  }
}

spec fn Ledger.has_marked(self, words: [u64], bounds: [Int], frees: [Block]) -> Bool {
  words.size == bounds.last()
    and @sets_only(words, bounds, frees)
    and (not @holds_all(frees) or @sets_all(words, bounds, frees))
}

spec fn joined_word(parts: [List<u64>], w: Int) -> u64 {
  last = parts.last() else return 0
  joined_word(parts[..parts.size - 1], w) | (last.get(w) else 0)
}

proof fn joined_word_has(parts: [List<u64>], position: Int) {
  require 0 <= position
  decreases parts.size
  claim bits.has(joined_word(parts, position / 64), position % 64)
    == any part in parts { bits.is_set(part, position) }

  if parts.last() is some(last) { joined_word_has(parts[..parts.size - 1], position) }
}

proof fn parts_mark_all(
  ledger: Ledger,
  parts: [List<u64>],
  part_size: Int,
  words: [u64],
  bounds: [Int],
  frees: [Block],
) {
  require part_size > 0, frees.size <= parts.size * part_size, words.size == bounds.last()
  require every w, word in words { word == joined_word(parts, w) }
  require every n, part in parts {
    0 <= n * part_size < frees.size
      and ledger.has_marked(
        part,
        bounds,
        frees[n * part_size..min((n + 1) * part_size, frees.size)],
      )
  }

  claim ledger.has_marked(words, bounds, frees)

  prove every bit: Int {
    bits.is_set(words, bit) == any part in parts { bits.is_set(part, bit) }
  } by {
    if bit >= 0 { joined_word_has(parts, bit) }
  }

  prove ledger.sets_only(words, bounds, frees)

  if ledger.holds_all(frees) {
    prove every i, block in frees { bits.is_set(words, ledger.bit_for(bounds, block)) } by {
      n = i / part_size
      prove bits.is_set(parts[n], ledger.bit_for(bounds, block))
    }
  }
}
