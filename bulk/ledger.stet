// The record of which blocks are allocated, which every free is checked against.
import parallel
import ./holes { Span }
import ./pages { Page, page_bits, page_size }
import ./piles
import ./scan

// Where a request was placed. An empty block's offset is 0. An allocator never repeats a serial, so
// a block that was freed can't be mistaken for a later one in the same place.
pub data Block { key: Int, offset: Size, size: Size, serial: Int }

// How far ahead a loop over a long list of blocks fetches them.
pub const blocks_ahead = 64

// Returns the offsets of a few hundred of the blocks, which show roughly where the rest are.
pub fn sample_offsets(blocks: [Block]) -> List<Size> {
  var sample = List<Size>()
  for i in 0..blocks.size by blocks.size / 512 + 1 {
    if blocks[i].size > 0 { sample.push(blocks[i].offset) }
  }

  sample
}

// The pages are in order, and none is empty.
pub type Ledger { pages: List<Page>, pub readonly next_serial: Int }

pub fn Ledger.new() -> Ledger { Ledger { pages: [], next_serial: 0 } }

// The blocks' serials have to count up from `next_serial`.
pub fn Ledger.add(edit self, blocks: [Block]) {
  if blocks.is_empty() { return }

  (start, end) = (@next_serial, @next_serial + blocks.size)
  (first_page, last_page) = (start >> page_bits, (end - 1) >> page_bits)
  for number in first_page..=last_page {
    if @pages.last()?.number != number { @pages.push(Page.new(number)) }
  }

  @pages.last_items(last_page + 1 - first_page).parallel_each((_, edit page) => {
    first = max(page.number * page_size, start)
    page.add(first, blocks[first - start..min((page.number + 1) * page_size, end) - start])
  })

  @next_serial = end
}

// Recent pages are seldom missing, so counting back from the last usually saves the search.
inline fn Ledger.find_page(self, serial: Int) -> Int? {
  number = serial >> page_bits
  guess = @pages.size - 1 - ((try @pages.last()).number - number)
  if @pages.get(guess)?.number == number { guess } else { @search_pages(number) }
}

fn Ledger.search_pages(self, number: Int) -> Int? {
  found = @pages.partition_point(page => page.number < number)
  if @pages.get(found)?.number == number { found } else { none }
}

// A page's index, and a position in its records.
data Place { page: Size, position: u16 }

inline fn Ledger.place_of(self, serial: Int) -> Place? {
  page = try @find_page(serial)
  Place { page, position: try @pages[page].position_of(serial) }
}

// Whether the block is in the ledger exactly as given.
fn Ledger.has(self, block: Block) -> Bool {
  Place { page, position } = @place_of(block.serial) else return false
  @pages[page].records.matches(position, block)
}

// A bit for each of a ledger's blocks, which is set if it's to be freed. Page k has the words from
// `bounds[k]` up to `bounds[k + 1]`.
pub type Marks { words: List<u64>, bounds: List<Int> }

fn Marks.of_page(self, k: Int) -> [u64] { @words[@bounds[k]..@bounds[k + 1]] }

// Each part of the frees is marked in a copy of its own, so more parts take more memory.
const most_parts = 16

// Returns none if a block is unknown or repeated.
pub fn Ledger.mark(self, frees: [Block]) -> Marks? {
  bounds = scan.bounds_of(@pages.map(page => Int(page.records.count).ceil_div(64)))
  part_size = max(frees.size.ceil_div(most_parts), scan.chunk_size)
  parts =
    scan.map_chunks(frees.size, (start, end) => @mark_known(frees[start..end], bounds), part_size)
  var words = List.filled(bounds[@pages.size], u64(0))
  words.parallel_chunks(1024, (start, edit chunk) => {
    for part in parts {
      for i, word in part[start..start + chunk.size] { chunk[i] |= word }
    }
  })

  if words.sum(word => word.count_ones()) == frees.size { Marks { words, bounds } } else { none }
}

// Records are read at random, so this many are fetched before the first is compared.
const lookahead = 64

// Marks the blocks, unless one of them is unknown, in which case it marks fewer.
simd fn Ledger.mark_known(self, frees: [Block], bounds: [Int]) -> List<u64> {
  var words = List.filled(bounds[@pages.size], u64(0))
  var places = [Place { page: 0, position: 0 }; lookahead]
  for start in 0..frees.size by lookahead {
    blocks = frees[start..].first_items(lookahead)
    for i, block in blocks {
      frees.prefetch(start + i + lookahead)
      place = @place_of(block.serial) else return words
      @pages[place.page].records.prefetch(place.position)
      places[i] = place
    }

    for i, block in blocks {
      Place { page, position } = places[i]
      if not @pages[page].records.matches(position, block) { return words }
      words[bounds[page] + Int(position >> 6)] |= u64(1) << (position & 63)
    }
  }

  words
}

// Returns the oldest block that isn't in the ledger exactly as given. Blocks that a caller altered
// can share a serial, so ties go by the other fields, and not by which arrived first.
pub fn Ledger.unknown_block(self, frees: [Block]) -> Block? {
  unknown = parallel.filter(frees, block => not @has(block))
  unknown.min_by(block => (block.serial, block.key, block.offset, block.size))
}

// Returns the oldest block that's listed twice.
pub fn repeated_block(frees: [Block]) -> Block? {
  var sorted = parallel.map(frees, block => block)
  parallel.sort_by_int(edit sorted, block => block.serial)
  for i in 1..sorted.size {
    if sorted[i - 1].serial == sorted[i].serial { return sorted[i] }
  }

  none
}

// Calls `f` on all threads, each time with the bytes of some of the marked blocks.
pub fn Ledger.map_spans<T: Owned>(self, marks: Marks, f: pure fn([Span]) -> T) -> List<T> {
  scan.map_chunks(marks.words.size, (start, end) => {
    first_page = marks.bounds.partition_point(bound => bound < start)
    end_page = marks.bounds.partition_point(bound => bound < end)
    f(@spans_of(marks, first_page, end_page))
  }, piles.chunk_size / 64)
}

// Blocks with consecutive serials often touch, and joining them here leaves fewer spans to sort.
simd fn Ledger.spans_of(self, marks: Marks, first_page: Int, end_page: Int) -> List<Span> {
  marked =
    marks.words[marks.bounds[first_page]..marks.bounds[end_page]].sum(word => word.count_ones())
  var spans = List.filled(marked, Span { offset: 0, size: 0 }), count = 0, size = 0, end = -1
  for k in first_page..end_page {
    records = @pages[k].records
    for w, word in marks.of_page(k) {
      var rest = word
      while rest != 0 {
        span = records.span(u16(64 * w + rest.trailing_zeros()))
        rest &= rest - 1
        if span.size == 0 { continue }

        is_new = Int(span.offset != end)
        count += is_new
        size = (size & (is_new - 1)) + span.size
        end = span.end()
        spans[count - 1] = Span { offset: end - size, size }
      }
    }
  }

  spans.truncate(count)
  spans
}

pub fn Ledger.remove(edit self, marks: Marks) {
  @pages.parallel_each((k, edit page) => {
    if marks.of_page(k).any(word => word != 0) { page.remove(marks.of_page(k)) }
  })

  @pages.retain(page => page.records.count > 0)
}
