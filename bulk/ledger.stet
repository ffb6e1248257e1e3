// The record of which blocks are allocated, which every free, pin and fill is checked against.
//
// A caller's copy of a block is *allocated* if an allocated block has its key, size and serial,
// which is all that a free needs. It's *in place* if the offset matches too, as a pin or a fill
// needs. In claims, the ledger `holds` just the blocks that are in place.
part ledger/blocks, ledger/marking
part proofs/ledger, proofs/marking

import parallel
import ./bits
import ./by_address { AddressBuckets }
import ./holes { Span }
import ./pages { Page, page_bits, page_size }
import ./piles { Pile }
import ./scan
import ./sliding { Slide }

pub type Ledger { pages: List<Page>, pub readonly next_serial: Int where it >= 0 }
  claim every k in 0..@pages.size {
    every j in 0..k { @pages[j].number < @pages[k].number }
  }
  claim every page in @pages { is_before(page, @next_serial) }

spec fn is_before(page: Page, end: Int) -> Bool {
  page.number * page_size < end and every serial: Int { not page.is_live(serial) or serial < end }
}

// The block is allocated, exactly as given.
pub spec fn Ledger.holds(self, block: Block) -> Bool {
  any page in @pages { page.holds(block) }
}

pub spec fn Ledger.holds_all(self, blocks: [Block]) -> Bool {
  every block in blocks { @holds(block) }
}

pub spec fn Ledger.holds_each_once(self, blocks: [Block]) -> Bool {
  every block in blocks { @holds(block) and blocks.count_of(block) == 1 }
}

// The allocated block that this one is a copy of, or else the block as it was given.
pub spec fn Ledger.present(self, block: Block) -> Block {
  opaque

  claim result.is_copy_of(block) and (@holds(result) or result == block)
  claim every held: Block {
    not (@holds(held) and held.is_copy_of(block)) or result == held
  }

  page = @pages.first_where(each => each.is_live(block.serial)) else return block
  offset = page.records.entry(page.position(block.serial)).offset
  if offset < 0 or offset > Size.largest() { return block }
  if @holds(Block { ..block, offset }) { Block { ..block, offset } } else { block }
}

// The frees as they'd be if every worker had caught up.
pub spec fn Ledger.caught_up(self, frees: [Block]) -> [Block] {
  frees.map(block => @present(block))
}

pub proof fn serials_are_unique(ledger: Ledger, block: Block, other: Block) {
  require ledger.holds(block)
  claim 0 <= block.serial < ledger.next_serial
  claim if ledger.holds(other) and other.serial == block.serial { other == block }
}

pub fn Ledger.new() -> Ledger {
  claim every block: Block { not result.holds(block) }

  Ledger { pages: [], next_serial: 0 }
}

internal fn Ledger.add(edit self, blocks: [Block]) {
  proved require every i, block in blocks { block.serial == @next_serial + i }
  claim every block: Block {
    @holds(block) == ((old self).holds(block) or blocks.has(block))
  }

  claim @next_serial == old @next_serial + blocks.size

  if blocks.is_empty() { return }

  (start, end) = (@next_serial, @next_serial + blocks.size)
  (first_page, last_page) = (start >> page_bits, (end - 1) >> page_bits)
  kept = @pages.size - Int(@pages.last()?.number == first_page)
  for number in first_page + @pages.size - kept..last_page + 1 {
    invariant @pages.size == kept + number - first_page and @pages[..old @pages.size] == old @pages
    invariant every k in kept..@pages.size { @pages[k].number == first_page + k - kept }
    invariant every k in old @pages.size..@pages.size {
      every serial: Int { not @pages[k].is_live(serial) }
    }

    @pages.push(Page.new(number))
  }

  spec before = @pages[..]
  prove every k in 0..old @pages.size { before[k] == (old @pages)[k] }
  @pages[kept..].parallel_each((_, edit page) => add_share(edit page, start, blocks))
  prove every k in 0..kept { @pages[k] == before[k] and before[k].number < first_page }
  prove every k in kept..@pages.size { has_share(before[k], @pages[k], start, blocks) }
  prove every i, block in blocks {
    @pages[kept + ((start + i) >> page_bits) - first_page].holds(block)
  }

  prove every k, page in before {
    every block: Block {
      not page.holds(block) or (k < old @pages.size and @pages[k].holds(block))
    }
  }

  @next_serial = end
}

// `after` is the page once it has been given those of the blocks that are in its range.
spec fn has_share(page: Page, after: Page, start: Int, blocks: [Block]) -> Bool {
  after.number == page.number and is_before(after, start + blocks.size) and every block: Block {
    after.holds(block)
      == (page.holds(block) or (blocks.has(block) and block.serial >> page_bits == page.number))
  }
}

fn add_share(edit page: Page, start: Int, blocks: [Block]) {
  proved require 0 <= start, blocks.size > 0, every i, block in blocks { block.serial == start + i }
  proved require start >> page_bits <= page.number <= (start + blocks.size - 1) >> page_bits
  proved require every serial: Int { not page.is_live(serial) or serial < start }
  claim has_share(old page, page, start, blocks)

  first = max(page.number * page_size, start)
  end = min((page.number + 1) * page_size, start + blocks.size)
  own = blocks[first - start..end - start]
  prove every i, block in blocks {
    block.serial >> page_bits != page.number or own[start + i - first] == block
  }

  page.add(first, own)
}

// Recent pages are seldom missing, so counting back from the last usually saves the search.
inline fn Ledger.find_page(self, serial: Int) -> Int? {
  claim @is_page(serial >> page_bits, result)

  number = serial >> page_bits
  guess = @pages.size - 1 - ((try @pages.last()).number - number)
  if @pages.get(guess)?.number == number { guess } else { @search_pages(number) }
}

spec fn Ledger.is_page(self, number: Int, found: Int?) -> Bool {
  (found is none or 0 <= (found else 0) < @pages.size)
    and every k, page in @pages { (page.number == number) == (found == k) }
}

fn Ledger.search_pages(self, number: Int) -> Int? {
  claim @is_page(number, result)

  found = @pages.partition_point(page => page.number < number)
  if @pages.get(found)?.number == number { found } else { none }
}

// A page's index, and a position in its records.
data Place { page: Size, position: u16 }

spec fn Ledger.is_place(self, serial: Int, place: Place) -> Bool {
  place.page < @pages.size
    and @pages[place.page].position(serial) == place.position
    and every k, page in @pages { page.is_live(serial) == (k == place.page) }
}

inline fn Ledger.place_of(self, serial: Int) -> Place? {
  claim if result is some(place) {
    @is_place(serial, place)
  } else {
    every page in @pages { not page.is_live(serial) }
  }

  page = try @find_page(serial)
  Place { page, position: try @pages[page].position_of(serial) }
}

// Returns the allocated block that this one is a copy of, if there is one.
pub fn Ledger.locate(self, block: Block) -> Block? {
  claim if result is some(found) { @holds(found) and found.is_copy_of(block) }
  claim every held: Block {
    not (@holds(held) and held.is_copy_of(block)) or result == held
  }

  Place { page, position } = try @place_of(block.serial)
  @pages[page].records.locate(position, block)
}

// Returns those of the blocks that were freed or never placed, in the order that they were given.
pub fn Ledger.not_allocated(self, blocks: [Block]) -> List<Block> {
  claim every block in result { blocks.has(block) and not @holds(@present(block)) }
  claim every block in blocks { @holds(@present(block)) or result.has(block) }

  parallel.filter(blocks, block => not @is_allocated(block))
}

fn Ledger.is_allocated(self, block: Block) -> Bool {
  claim result == @holds(@present(block))

  @locate(block) is not none
}

// Like `not_allocated`, but also returns the copies whose offsets are out of date.
pub fn Ledger.not_in_place(self, blocks: [Block]) -> List<Block> {
  claim every block in result { blocks.has(block) and not @holds(block) }
  claim every block in blocks { @holds(block) or result.has(block) }
  claim result.first() == blocks.first_where(block => not @holds(block))

  parallel.filter(blocks, block => not @is_in_place(block))
}

fn Ledger.is_in_place(self, block: Block) -> Bool {
  claim result == @holds(block)

  Place { page, position } = @place_of(block.serial) else return false
  @pages[page].records.matches(position, block)
}

// Returns the blocks that the slide moves, as they are now and in address order.
pub fn Ledger.moved_by(self, slide: Slide) -> List<Block> {
  claim every block: Block {
    result.count_of(block) == Int(@holds(block) and slide.moves(block))
  }

  claim every j in 0..result.size {
    every i in 0..j { result[i].offset <= result[j].offset }
  }

  lists = parallel.map(@pages, page => page.blocks().filter(block => slide.moves(block)))
  prove every block: Block {
    scan.joined(lists).count_of(block) == Int(@holds(block) and slide.moves(block))
  } by {
    pages_add_up(self, lists, slide, lists.size, block)
  }

  var blocks = scan.flatten(lists, Block { key: 0, offset: 0, size: 0, serial: 0 })
  parallel.sort_by_int(edit blocks, block => block.offset)
  blocks
}

// Each block is where the slide takes it, and there are no others.
pub spec fn Ledger.has_slid(self, before: Ledger, slide: Slide) -> Bool {
  every now: Block {
    @holds(now) == any was: Block { before.holds(was) and slide.takes(was, now) }
  }
}

pub fn Ledger.slide(edit self, slide: Slide) {
  claim @has_slid(old self, slide) and @next_serial == old @next_serial

  @pages.parallel_each((_, edit page) => page.slide(slide))
  prove every k, page in @pages { page.has_slid((old @pages)[k], slide) }
}
