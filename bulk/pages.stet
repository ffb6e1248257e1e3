// One page of the ledger, which has the allocated blocks among a range of serials.
part proofs/pages

import ./bits
import ./ledger { Block }
import ./records { Records }
import ./sliding { Slide }

// Page n has the blocks whose serials are from `n * page_size` up to the next page's.
pub const page_bits = 12
pub const page_size = 1 << page_bits
const page_words = page_size / 64

pub type Page {
  pub readonly number: Size,
  // The page's allocated blocks, in order of serial.
  pub readonly records: Records = Records.new(),
  // A bit for each serial that's allocated, and the number of those before each word.
  live: [u64; page_words] = [0; page_words],
  before: [u16; page_words] = [0; page_words],
}
  claim every w in 0..page_words { @before[w] == bits.rank(@live, 64 * w) }
  claim @records.count == bits.rank(@live, page_size)

pub fn Page.new(number: Size) -> Page {
  claim result.number == number and every serial: Int { not result.is_live(serial) }

  page = Page { number }
  prove every end in 0..=page_size { bits.rank(page.live, end) == 0 } by {
    bits.rank_over_run(page.live, 0, end, false)
  }

  page
}

pub spec fn Page.is_live(self, serial: Int) -> Bool {
  bits.is_set(@live, serial - @number * page_size)
}

pub spec fn Page.position(self, serial: Int) -> Int {
  bits.rank(@live, serial - @number * page_size)
}

// The block is on this page, exactly as given.
pub spec fn Page.holds(self, block: Block) -> Bool {
  @is_live(block.serial) and @records.entry(@position(block.serial)) == records.entry_for(block)
}

pub proof fn live_serials(page: Page, serial: Int, other: Int) {
  require page.is_live(serial)
  claim 0 <= serial - page.number * page_size < page_size
    and page.position(serial) < page.records.count
  claim if page.is_live(other) and other != serial { page.position(other) != page.position(serial) }

  (slot, other_slot) = (serial - page.number * page_size, other - page.number * page_size)
  bits.rank_rises(page.live, slot, page_size)
}

// Returns the position in `records` of one of this page's serials, if it's allocated.
internal inline fn Page.position_of(self, serial: Int) -> u16? {
  proved require serial >> page_bits == @number
  claim (result is not none) == @is_live(serial)
  claim if result is some(position) { position == @position(serial) }

  w = (serial >> 6) & (page_words - 1)
  prove serial - @number * page_size == 64 * w + (serial & 63)
  proof bits.rank_in_word(@live, w, serial & 63)
  bit = u64(1) << (serial & 63)
  if (@live[w] & bit) == 0 { return none }
  @before[w] + u16((@live[w] & (bit - 1)).count_ones())
}

// Returns the page's blocks, oldest first.
pub fn Page.blocks(self) -> List<Block> {
  claim every block: Block { result.count_of(block) == Int(@holds(block)) }

  var found = List<Block>()
  found.reserve_exact(@records.count)
  for w, word in @live {
    var rest = word
    proof skip_unused(self, found, 64 * w, 64 * w + word.trailing_zeros())
    while rest != 0 {
      invariant bits.is_rest(word, rest) and @lists(found, 64 * w + rest.trailing_zeros())

      spec (slot, earlier) = (64 * w + rest.trailing_zeros(), found[..])
      proof bits.next_bit(word, rest)
      serial = @number * page_size + 64 * w + rest.trailing_zeros()
      found.push(@records.block(u16(found.size), serial))
      proof list_one_more(self, earlier, slot, found[found.size - 1])
      rest &= rest - 1
      proof skip_unused(self, found, slot + 1, 64 * w + rest.trailing_zeros())
    }
  }

  found
}

pub fn Page.slide(edit self, slide: Slide) {
  claim @has_slid(old self, slide)

  @records.slide(slide)
  prove every now: Block {
    @holds(now) == any was: Block { (old self).holds(was) and slide.takes(was, now) }
  } by {
    if @is_live(now.serial) {
      live_serials(self, now.serial, now.serial)
      was = Block { ..now, offset: (old @records).entry(@position(now.serial)).offset }
      prove @holds(now) == ((old self).holds(was) and slide.takes(was, now))
    }
  }
}

// The blocks' serials count up from `first`, and are above any that the page has.
internal fn Page.add(edit self, first: Int, blocks: [Block]) {
  require 0 <= first, first % page_size + blocks.size <= page_size
  proved require first / page_size == @number,
    every i, block in blocks { block.serial == first + i }
  proved require every serial: Int { not @is_live(serial) or serial < first }
  claim @number == old @number
  claim every serial: Int {
    @is_live(serial) == ((old self).is_live(serial) or first <= serial < first + blocks.size)
  }

  claim every block: Block {
    @holds(block) == ((old self).holds(block) or blocks.has(block))
  }

  @records.extend(blocks)
  start = first % page_size
  end = start + blocks.size
  prove every slot in start..page_size { not bits.is_set(@live, slot) } by {
    prove not (old self).is_live(@number * page_size + slot)
  }

  for w in start / 64..end.ceil_div(64) {
    invariant every slot in 0..page_size {
      bits.is_set(@live, slot) == (bits.is_set(old @live, slot) or start <= slot < min(end, 64 * w))
    }

    spec word = @live[w]
    @live[w] |= low_bits(min(end - 64 * w, 64)) & ~low_bits(max(start - 64 * w, 0))
    proof bits_are_added(word, max(start - 64 * w, 0), min(end - 64 * w, 64), @live[w])
  }

  @before = counts_before(@live)
  proof ranks_after_adding(old @live, @live, start, end)
  prove @records.count == bits.rank(@live, page_size)
  prove every block: Block {
    @holds(block) == ((old self).holds(block) or blocks.has(block))
  } by {
    if (old self).is_live(block.serial) {
      live_serials(old self, block.serial, block.serial)
      prove @position(block.serial) == (old self).position(block.serial)
    }

    if first <= block.serial < first + blocks.size {
      prove @position(block.serial) == old @records.count + (block.serial - first)
      prove @holds(blocks[block.serial - first])
    }
  }
}

fn low_bits(count: Int) -> u64 {
  require 0 <= count <= 64
  claim result == bits.below(u64.max_value(), count)

  if count == 0 { 0 } else { u64.max_value() >> (64 - count) }
}

// `marks` has a bit for each record.
internal simd fn Page.remove(edit self, marks: [u64]) {
  proved require @records.count <= 64 * marks.size
  proved require every i in @records.count..64 * marks.size { not bits.is_set(marks, i) }
  claim @number == old @number
  claim every serial: Int { not @is_live(serial) or (old self).is_live(serial) }
  claim every block: Block {
    @holds(block)
      == ((old self).holds(block) and not bits.is_set(marks, (old self).position(block.serial)))
  }

  if marks.all(word => word == 0) { return }

  @records = @records.without(marks)
  for w in 0..page_words {
    invariant every later in w..page_words { @live[later] == (old @live)[later] }
    invariant every slot in 0..64 * w {
      bits.is_set(@live, slot) == survives(old @live, marks, slot)
    }

    word = @live[w]
    if word == 0 { continue }
    own_marks = bits_from(marks, @before[w])
    removed = spread_over(word, own_marks)
    @live[w] = word & ~removed
    prove every slot in 64 * w..64 * w + 64 {
      bits.is_set(@live, slot) == survives(old @live, marks, slot)
    } by {
      bits.rank_in_word(old @live, w, slot - 64 * w)
      bits_are_removed(word, removed, slot - 64 * w)
    }
  }

  @before = counts_before(@live)
  proof ranks_after_removing(old @live, @live, marks, page_size)
  prove every block: Block {
    @holds(block)
      == ((old self).holds(block) and not bits.is_set(marks, (old self).position(block.serial)))
  } by {
    if (old self).is_live(block.serial) {
      live_serials(old self, block.serial, block.serial)
      ranks_after_removing(old @live, @live, marks, block.serial - @number * page_size)
    }
  }
}

// Returns the 64 bits from this position on. Any past the end are clear.
inline fn bits_from(words: [u64], position: u16) -> u64 {
  claim every bit in 0..64 { bits.has(result, bit) == bits.is_set(words, position + bit) }

  (w, shift) = (Int(position / 64), Int(position % 64))
  low = words[w] >> shift
  if shift == 0 or w + 1 == words.size { low } else { low | (words[w + 1] <<% (64 - shift)) }
}

// Moves the nth bit of `source` to where the nth set bit of `places` is.
inline fn spread_over(places: u64, source: u64) -> u64 {
  claim every bit in 0..64 { bits.has(result, bit) == is_spread(places, source, bit) }

  prove every bit in 0..64 { bits.below(u64.max_value(), bit).count_ones() == bit } by { cases bit }
  if places == u64.max_value() { return source }

  var spread: u64 = 0, rest = places, next = source
  proof bits.first_bit(places)
  while rest != 0 {
    spec used = bits.below(places, rest.trailing_zeros()).count_ones()

    invariant bits.is_rest(places, rest)
    invariant every bit in 0..64 { bits.has(next, bit) == bits.has(source, used + bit) }
    invariant every bit in 0..64 {
      bits.has(spread, bit) == (bit < rest.trailing_zeros() and is_spread(places, source, bit))
    }

    proof bits.next_bit(places, rest)
    proof bits.one_more_bit(places, rest.trailing_zeros())
    proof bit_is_moved(spread, next, rest.trailing_zeros())
    spread |= (next & 1) << rest.trailing_zeros()
    (rest, next) = (rest & (rest - 1), next >> 1)
  }

  spread
}

fn counts_before(live: [u64; page_words]) -> [u16; page_words] {
  claim every w in 0..page_words { result[w] == bits.rank(live, 64 * w) }

  var before = [u16(0); page_words], total: u16 = 0
  for w, word in live {
    invariant total == bits.rank(live, 64 * w)

    proof bits.rank_in_word(live, w, 64)
    before[w] = total
    total += u16(word.count_ones())
  }

  before
}
