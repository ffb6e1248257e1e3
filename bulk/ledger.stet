// The record of which blocks are allocated, which every free is checked against.
part ledger/blocks
part proofs/ledger

import parallel
import ./bits
import ./by_address { Buckets }
import ./holes { Span }
import ./pages { Page, page_bits, page_size }
import ./piles { Pile }
import ./scan
import ./sliding { Slide }

pub type Ledger { pages: List<Page>, pub readonly next_serial: Int where it >= 0 }
  claim every k in 0..@pages.size {
    every j in 0..k { @pages[j].number < @pages[k].number }
  }
  claim every page in @pages { is_before(page, @next_serial) }

spec fn is_before(page: Page, end: Int) -> Bool {
  page.number * page_size < end and every serial: Int { not page.is_live(serial) or serial < end }
}

// The block is allocated, exactly as given.
pub spec fn Ledger.holds(self, block: Block) -> Bool {
  any page in @pages { page.holds(block) }
}

pub spec fn Ledger.holds_all(self, blocks: [Block]) -> Bool {
  every block in blocks { @holds(block) }
}

pub spec fn Ledger.can_free(self, frees: [Block]) -> Bool {
  every block in frees { @holds(block) and frees.count_of(block) == 1 }
}

pub proof fn serials_are_unique(ledger: Ledger, block: Block, other: Block) {
  require ledger.holds(block)
  claim 0 <= block.serial < ledger.next_serial
  claim if ledger.holds(other) and other.serial == block.serial { other == block }
}

pub fn Ledger.new() -> Ledger {
  claim every block: Block { not result.holds(block) }

  Ledger { pages: [], next_serial: 0 }
}

internal fn Ledger.add(edit self, blocks: [Block]) {
  proved require every i, block in blocks { block.serial == @next_serial + i }
  claim every block: Block {
    @holds(block) == ((old self).holds(block) or blocks.has(block))
  }

  claim @next_serial == old @next_serial + blocks.size

  if blocks.is_empty() { return }

  (start, end) = (@next_serial, @next_serial + blocks.size)
  (first_page, last_page) = (start >> page_bits, (end - 1) >> page_bits)
  kept = @pages.size - Int(@pages.last()?.number == first_page)
  for number in first_page + @pages.size - kept..last_page + 1 {
    invariant @pages.size == kept + number - first_page and @pages[..old @pages.size] == old @pages
    invariant every k in kept..@pages.size { @pages[k].number == first_page + k - kept }
    invariant every k in old @pages.size..@pages.size {
      every serial: Int { not @pages[k].is_live(serial) }
    }

    @pages.push(Page.new(number))
  }

  spec before = @pages[..]
  prove every k in 0..old @pages.size { before[k] == (old @pages)[k] }
  @pages[kept..].parallel_each((_, edit page) => add_share(edit page, start, blocks))
  prove every k in 0..kept { @pages[k] == before[k] and before[k].number < first_page }
  prove every k in kept..@pages.size { has_share(before[k], @pages[k], start, blocks) }
  prove every i, block in blocks {
    @pages[kept + ((start + i) >> page_bits) - first_page].holds(block)
  }

  prove every k, page in before {
    every block: Block {
      not page.holds(block) or (k < old @pages.size and @pages[k].holds(block))
    }
  }

  @next_serial = end
}

// `after` is the page once it has been given those of the blocks that are in its range.
spec fn has_share(page: Page, after: Page, start: Int, blocks: [Block]) -> Bool {
  after.number == page.number and is_before(after, start + blocks.size) and every block: Block {
    after.holds(block)
      == (page.holds(block) or (blocks.has(block) and block.serial >> page_bits == page.number))
  }
}

fn add_share(edit page: Page, start: Int, blocks: [Block]) {
  proved require 0 <= start, blocks.size > 0, every i, block in blocks { block.serial == start + i }
  proved require start >> page_bits <= page.number <= (start + blocks.size - 1) >> page_bits
  proved require every serial: Int { not page.is_live(serial) or serial < start }
  claim has_share(old page, page, start, blocks)

  first = max(page.number * page_size, start)
  end = min((page.number + 1) * page_size, start + blocks.size)
  own = blocks[first - start..end - start]
  prove every i, block in blocks {
    block.serial >> page_bits != page.number or own[start + i - first] == block
  }

  page.add(first, own)
}

// Recent pages are seldom missing, so counting back from the last usually saves the search.
inline fn Ledger.find_page(self, serial: Int) -> Int? {
  claim @is_page(serial >> page_bits, result)

  number = serial >> page_bits
  guess = @pages.size - 1 - ((try @pages.last()).number - number)
  if @pages.get(guess)?.number == number { guess } else { @search_pages(number) }
}

spec fn Ledger.is_page(self, number: Int, found: Int?) -> Bool {
  (found is none or 0 <= (found else 0) < @pages.size)
    and every k, page in @pages { (page.number == number) == (found == k) }
}

fn Ledger.search_pages(self, number: Int) -> Int? {
  claim @is_page(number, result)

  found = @pages.partition_point(page => page.number < number)
  if @pages.get(found)?.number == number { found } else { none }
}

// A page's index, and a position in its records.
data Place { page: Size, position: u16 }

spec fn Ledger.is_place(self, serial: Int, place: Place) -> Bool {
  place.page < @pages.size
    and @pages[place.page].position(serial) == place.position
    and every k, page in @pages { page.is_live(serial) == (k == place.page) }
}

inline fn Ledger.place_of(self, serial: Int) -> Place? {
  claim if result is some(place) {
    @is_place(serial, place)
  } else {
    every page in @pages { not page.is_live(serial) }
  }

  page = try @find_page(serial)
  Place { page, position: try @pages[page].position_of(serial) }
}

fn Ledger.has(self, block: Block) -> Bool {
  claim result == @holds(block)

  Place { page, position } = @place_of(block.serial) else return false
  @pages[page].records.matches(position, block)
}

// The allocated block that this one is a copy of, or else the block as it was given.
pub spec fn Ledger.present(self, block: Block) -> Block {
  opaque

  claim result.is_copy_of(block) and (@holds(result) or result == block)
  claim every held: Block {
    not (@holds(held) and held.is_copy_of(block)) or result == held
  }

  page = @pages.first_where(each => each.is_live(block.serial)) else return block
  offset = page.records.entry(page.position(block.serial)).offset
  if offset < 0 or offset > Size.largest() { return block }
  if @holds(Block { ..block, offset }) { Block { ..block, offset } } else { block }
}

// The frees as they'd be if every worker had caught up.
pub spec fn Ledger.caught_up(self, frees: [Block]) -> [Block] {
  frees.map(block => @present(block))
}

pub fn Ledger.locate(self, block: Block) -> Block? {
  claim if result is some(found) { @holds(found) and found.is_copy_of(block) }
  claim every held: Block {
    not (@holds(held) and held.is_copy_of(block)) or result == held
  }

  Place { page, position } = try @place_of(block.serial)
  @pages[page].records.locate(position, block)
}

fn Ledger.has_copy(self, block: Block) -> Bool {
  claim result == @holds(@present(block))

  @locate(block) is not none
}

// Like `sample_offsets`, but a free's own offset could be anywhere. Each is looked up, so a small
// batch has only a few sampled.
pub fn Ledger.sample_frees(self, frees: [Block]) -> List<Size> {
  var sample = List<Size>()
  for i in 0..frees.size by frees.size / 512 + 16 {
    if @locate(frees[i]) is some(block) and block.size > 0 { sample.push(block.offset) }
  }

  sample
}

// A bit for each of a ledger's blocks, which is set if it's to be freed. Page k has the words from
// `bounds[k]` up to `bounds[k + 1]`.
pub type Marks { words: List<u64>, bounds: List<Size>, pub readonly frees: ProofOnly<List<Block>> }

// The marks were made for this ledger, and are exactly those of their frees.
pub spec fn Ledger.is_marked(self, marks: Marks) -> Bool {
  @has_bounds(marks.bounds)
    and marks.words.size == marks.bounds[@pages.size]
    and @can_free(marks.frees)
    and @sets_only(marks.words, marks.bounds, marks.frees)
    and @sets_all(marks.words, marks.bounds, marks.frees)
}

fn Marks.of_page(self, k: Int) -> [u64] { @words[@bounds[k]..@bounds[k + 1]] }

// Each part of the frees is marked in a copy of its own, so more parts take more memory.
const most_parts = 16

// Returns none if a block is unknown or repeated. The frees' offsets are ignored.
pub fn Ledger.mark(self, frees: [Block]) -> Marks? {
  spec freed = @caught_up(frees)
  claim (result is not none) == @can_free(freed)
  claim if result is some(marks) { @is_marked(marks) and marks.frees == freed }

  bounds = scan.bounds_of(@pages.map(page => Int(page.records.count).ceil_div(64)))
  part_size = max(frees.size.ceil_div(most_parts), scan.chunk_size)
  parts =
    scan.map_chunks(frees.size, (start, end) => @mark_known(frees[start..end], bounds), part_size)

  words = union(parts, bounds[@pages.size])
  prove every n in 0..parts.size {
    (start, end) = (n * part_size, min((n + 1) * part_size, frees.size))
    0 <= start < frees.size and @caught_up(frees[start..end]) == freed[start..end]
  }

  proof parts_mark_all(self, parts, part_size, words, bounds, freed)
  proof bits_count_frees(self, words, bounds, freed)
  if words.sum(word => word.count_ones()) != frees.size { return none }
  Marks { words, bounds, frees: proof_only(freed) }
}

fn union(parts: [List<u64>], size: Size) -> List<u64> {
  claim result.size == size and every w, word in result { word == joined_word(parts, w) }

  var words = List.filled(size, u64(0))
  words.parallel_chunks(1024, (start, edit chunk) => {
    invariant every w in 0..size {
      words[w] == if w < start { joined_word(parts, w) } else { 0 }
    }

    for n, part in parts {
      invariant every i in 0..chunk.size { chunk[i] == joined_word(parts[..n], start + i) }

      for i, word in part[start..start + chunk.size] { chunk[i] |= word }
    }
  })

  words
}

// Records are read at random, so this many are fetched before the first is compared.
const lookahead = 64

// Marks the blocks, unless one of them is unknown, in which case it marks fewer.
simd fn Ledger.mark_known(self, frees: [Block], bounds: [Size]) -> List<u64> {
  proved require @has_bounds(bounds)
  spec freed = @caught_up(frees)
  claim @has_marked(result, bounds, freed)

  var words = List.filled(bounds[@pages.size], u64(0))
  var places = [Place { page: 0, position: 0 }; lookahead]
  for start in 0..frees.size by lookahead {
    invariant words.size == bounds[@pages.size] and @sets_only(words, bounds, freed)

    blocks = frees[start..].first_items(lookahead)
    for i, block in blocks {
      invariant every j in 0..i { @is_place(blocks[j].serial, places[j]) }

      frees.prefetch(start + i + lookahead)
      place = @place_of(block.serial) else return words
      @pages[place.page].records.prefetch(place.position)
      places[i] = place
    }

    for i, block in blocks {
      invariant @sets_all(words, bounds, freed[..start + i])

      spec before = words
      Place { page, position } = places[i]
      if @pages[page].records.locate(position, block) is none { return words }
      prove @pages[page].holds(freed[start + i]) and freed[start + i].serial == block.serial
      words[bounds[page] + Int(position >> 6)] |= u64(1) << (position & 63)
      proof bit_is_on_page(self, bounds, page, freed[start + i])
      proof bit_is_added(before, bounds[page] + Int(position >> 6), position & 63, words)
    }
  }

  words
}

// Returns the oldest block that isn't in the ledger exactly as given.
pub fn Ledger.unknown_block(self, blocks: [Block]) -> Block? {
  claim (result is none) == @holds_all(blocks)
  claim if result is some(block) {
    blocks.has(block)
      and not @holds(block)
      and every other in blocks { @holds(other) or age_of(block) <= age_of(other) }
  }

  unknown = parallel.filter(blocks, block => not @has(block))
  unknown.min_by(block => age_of(block))
}

// Returns the oldest free that isn't in the ledger at any offset.
pub fn Ledger.unknown_free(self, frees: [Block]) -> Block? {
  claim (result is none) == every block in frees { @holds(@present(block)) }
  claim if result is some(block) {
    frees.has(block)
      and not @holds(@present(block))
      and every other in frees { @holds(@present(other)) or age_of(block) <= age_of(other) }
  }

  unknown = parallel.filter(frees, block => not @has_copy(block))
  unknown.min_by(block => age_of(block))
}

// Returns the first of the blocks that isn't in the ledger exactly as given.
pub fn Ledger.first_unknown(self, blocks: [Block]) -> Block? {
  claim result == blocks.first_where(block => not @holds(block))

  parallel.filter(blocks, block => not @has(block)).first()
}

const words_per_pile = piles.chunk_size / 64

// Returns the bytes of the marked blocks, in piles that are made on all threads.
internal fn Ledger.pile_spans(self, marks: Marks, buckets: Buckets) -> List<Pile<Span>> {
  proved require @is_marked(marks)
  claim every pile in result { buckets.has_piled(pile) }
  claim every span in holes.spans_in(result) { span.size > 0 }
  claim every byte: Int {
    holes.times(holes.spans_in(result), byte) == marks.frees.count(block => block.has(byte))
  }

  all = scan.map_chunks(marks.words.size, (start, end) => {
    buckets.pile(@spans_of(marks, marks.page_from(start), marks.page_from(end)))
  }, words_per_pile)

  prove every n, pile in all {
    every byte: Int {
      holes.times(pile.source, byte)
        == @freed_before(marks, marks.chunk_start(n + 1), byte)
          - @freed_before(marks, marks.chunk_start(n), byte)
    }
  }

  prove marks.chunk_start(0) == 0 and marks.chunk_start(all.size) == 64 * marks.words.size
  prove every block in marks.frees { 0 <= @bit_for(marks.bounds, block) < 64 * marks.words.size }
  prove every byte: Int {
    holes.times(holes.spans_in(all), byte) == marks.frees.count(block => block.has(byte))
  } by {
    chunks_add_up(self, marks, all, byte)
    prove @freed_before(marks, 0, byte) == 0
    prove @freed_before(marks, 64 * marks.words.size, byte)
      == marks.frees.count(block => block.has(byte))
  }

  all
}

// The first page that starts at this word or later.
fn Marks.page_from(self, word: Int) -> Int { @bounds.partition_point(bound => bound < word) }

// Blocks with consecutive serials often touch, and joining them here leaves fewer spans to sort.
simd fn Ledger.spans_of(self, marks: Marks, first_page: Int, end_page: Int) -> List<Span> {
  proved require @is_marked(marks), 0 <= first_page <= end_page <= @pages.size
  spec from = 64 * marks.bounds[first_page]
  claim @are_freed(marks, result, from, 64 * marks.bounds[end_page])

  marked =
    marks.words[marks.bounds[first_page]..marks.bounds[end_page]].sum(word => word.count_ones())
  var spans = List.filled(marked, Span { offset: 0, size: 0 }), count = 0, size = 0, end = -1
  for k in first_page..end_page {
    records = @pages[k].records
    for w, word in marks.of_page(k) {
      spec base = 64 * (marks.bounds[k] + w)

      invariant @are_freed(marks, spans[..count], from, base)

      var rest = word
      prove every bit in base..base + 64 {
        bits.is_set(marks.words, bit) == bits.has(word, bit - base)
      }

      proof bits.first_bit(word)
      proof skip_clear_bits(self, marks, base, base + word.trailing_zeros())
      while rest != 0 {
        invariant bits.is_rest(word, rest) and holes.is_joining(spans, count, size, end)
        invariant @are_freed(marks, spans[..count], from, base + rest.trailing_zeros())

        spec (bit, done) = (rest.trailing_zeros(), spans[..count])
        proof bits.next_bit(word, rest)
        span = records.span(u16(64 * w + rest.trailing_zeros()))
        rest &= rest - 1
        proof pass_set_bit(self, marks, k, 64 * w + bit, span)
        proof skip_clear_bits(self, marks, base + bit + 1, base + rest.trailing_zeros())
        if span.size == 0 { continue }

        is_new = Int(span.offset != end)
        count += is_new
        size = (size & (is_new - 1)) + span.size
        end = span.end()
        spans[count - 1] = Span { offset: end - size, size }
        prove spans[..count] == done[..count - 1] + [spans[count - 1]]
        prove every byte: Int {
          holes.times(spans[..count], byte) == holes.times(done, byte) + Int(span.has(byte))
        } by {
          cases is_new == 1
        }
      }
    }
  }

  spans.truncate(count)
  spans
}

internal fn Ledger.remove(edit self, marks: Marks) {
  proved require @is_marked(marks)
  claim every block: Block {
    @holds(block) == ((old self).holds(block) and not marks.frees.has(block))
  }

  claim @next_serial == old @next_serial

  spec before = old self
  prove every k, page in @pages {
    every i in page.records.count..64 * (marks.bounds[k + 1] - marks.bounds[k]) {
      not bits.is_set(marks.words[marks.bounds[k]..marks.bounds[k + 1]], i)
    }
  } by {
    page_is_marked(before, marks, k, i)
  }

  @pages.parallel_each((k, edit page) => page.remove(marks.of_page(k)))

  prove every k, page in @pages {
    every block: Block {
      page.holds(block) == (before.pages[k].holds(block) and not marks.frees.has(block))
    }
  } by {
    if before.pages[k].holds(block) { block_is_marked(before, marks, k, block) }
  }

  prove every page in @pages {
    every block: Block { not page.holds(block) or page.records.count > 0 }
  } by {
    pages.live_serials(page, block.serial, block.serial)
  }

  @pages.retain(page => page.records.count > 0)
}

// Returns the blocks that the slide moves, as they are now and in address order.
pub fn Ledger.moved_by(self, slide: Slide) -> List<Block> {
  claim every block: Block {
    result.count_of(block) == Int(@holds(block) and slide.moves(block))
  }

  claim every j in 0..result.size {
    every i in 0..j { result[i].offset <= result[j].offset }
  }

  lists = parallel.map(@pages, page => page.blocks().filter(block => slide.moves(block)))
  prove every block: Block {
    scan.joined(lists).count_of(block) == Int(@holds(block) and slide.moves(block))
  } by {
    pages_add_up(self, lists, slide, lists.size, block)
  }

  var blocks = scan.flatten(lists, Block { key: 0, offset: 0, size: 0, serial: 0 })
  parallel.sort_by_int(edit blocks, block => block.offset)
  blocks
}

// Each block is where the slide takes it, and there are no others.
pub spec fn Ledger.has_slid(self, before: Ledger, slide: Slide) -> Bool {
  every now: Block {
    @holds(now) == any was: Block { before.holds(was) and slide.takes(was, now) }
  }
}

pub fn Ledger.slide(edit self, slide: Slide) {
  claim @has_slid(old self, slide) and @next_serial == old @next_serial

  @pages.parallel_each((_, edit page) => page.slide(slide))
  prove every k, page in @pages { page.has_slid((old @pages)[k], slide) }
}
