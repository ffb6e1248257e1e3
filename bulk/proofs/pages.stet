// How a page's bits, and their ranks, change as blocks come and go.
part of pages

proof fn bits_are_added(word: u64, low: Int, high: Int, after: u64) {
  require 0 <= low <= 64, 0 <= high <= 64
  require after == word | (bits.below(u64.max_value(), high) & ~bits.below(u64.max_value(), low))
  claim every bit in 0..64 {
    bits.has(after, bit) == (bits.has(word, bit) or low <= bit < high)
  } by bits
}

proof fn ranks_after_adding(live: [u64], after: [u64], start: Int, end: Int) {
  require 0 <= start <= end <= page_size,
    every slot in start..page_size { not bits.is_set(live, slot) }
  require every slot in 0..page_size {
    bits.is_set(after, slot) == (bits.is_set(live, slot) or start <= slot < end)
  }

  claim every slot in 0..=start { bits.rank(after, slot) == bits.rank(live, slot) }
  claim every slot in start..=end {
    bits.rank(after, slot) == bits.rank(live, page_size) + slot - start
  }

  claim bits.rank(after, page_size) == bits.rank(live, page_size) + end - start

  bits.rank_over_run(after, end, page_size, false)
}

// The slot is live, and its record isn't marked.
spec fn survives(live: [u64], marks: [u64], slot: Int) -> Bool {
  bits.is_set(live, slot) and not bits.is_set(marks, bits.rank(live, slot))
}

proof fn ranks_after_removing(live: [u64], after: [u64], marks: [u64], end: Int) {
  require every slot in 0..end { bits.is_set(after, slot) == survives(live, marks, slot) }
  decreases end
  claim bits.rank(after, end) == bits.rank(live, end) - bits.rank(marks, bits.rank(live, end))

  if end > 0 { ranks_after_removing(live, after, marks, end - 1) }
}

proof fn bits_are_removed(word: u64, removed: u64, bit: Int) {
  require 0 <= bit < 64
  claim bits.has(word & ~removed, bit)
    == (bits.has(word, bit) and not bits.has(removed, bit)) by bits
  claim bits.below(word, bit).count_ones() < 64
}

spec fn is_spread(places: u64, source: u64, bit: Int) -> Bool {
  bits.has(places, bit) and bits.has(source, bits.below(places, bit).count_ones())
}

proof fn bit_is_moved(spread: u64, next: u64, to: Int) {
  require 0 <= to < 64
  claim every bit in 0..64 {
    bits.has(spread | ((next & 1) <<% to), bit)
      == (bits.has(spread, bit) or (bit == to and bits.has(next, 0)))
  } by bits

  claim every bit in 0..64 { bits.has(next >> 1, bit) == bits.has(next, bit + 1) } by bits
}

// `found` has each block whose slot is before `end`, once.
spec fn Page.lists(self, found: [Block], end: Int) -> Bool {
  found.size == bits.rank(@live, end) and every block: Block {
    found.count_of(block) == Int(@holds(block) and block.serial < @number * page_size + end)
  }
}

proof fn skip_unused(page: Page, found: [Block], start: Int, end: Int) {
  require 0 <= start <= end, page.lists(found, start)
  require every slot in start..end { not bits.is_set(page.live, slot) }
  claim page.lists(found, end)
}

proof fn list_one_more(page: Page, found: [Block], slot: Int, block: Block) {
  require page.lists(found, slot), page.holds(block), block.serial == page.number * page_size + slot
  claim page.lists(found + [block], slot + 1)
}

// It has the same serials as before, and each block is where the slide takes it.
pub spec fn Page.has_slid(self, before: Page, slide: Slide) -> Bool {
  @number == before.number
    and (every serial: Int { @is_live(serial) == before.is_live(serial) })
    and every now: Block {
      @holds(now) == any was: Block { before.holds(was) and slide.takes(was, now) }
    }
}
